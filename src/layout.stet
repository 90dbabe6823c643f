// Lists a message's parts in order, each once and with one role. It leaves out only those that are
// blank or another version of the body. The lists that extra/mime makes won't do, since they let a
// file take the body's place or its words, and have a part with a name in both.
import extra/mime { Part }
import ./hops
import ./parts
import ./uuencoded

pub type Role = body | beside_body | hop_log

pub data Leaf {
  part: Part,
  role: Role,
  is_file: Bool,                // if so, it's no version of the body, even if it's shown in it
  is_below_file: Bool = false,  // whether it's the rest of a body, after a uuencoded file
}

// The plain parts that may have uuencoded files in them, by where each starts, with their transfer
// encodings undone. Their leaves borrow these bytes.
pub type Carriers = Map<Size, List<u8>>

pub fn find_carriers(part: Part, edit carriers: Carriers) {
  if has_parts(part) {
    for inner in part.parts { find_carriers(inner, edit carriers) }
  } else if part.headers.content_type() == "text/plain"
      and parts.decoded(part) is some(bytes)
      and bytes.contains("begin ") {
    carriers[part.start] = bytes
  }
}

pub fn leaves_of(part: Part, carriers: Carriers) -> List<Leaf> {
  if not has_parts(part) { return leaves_of_single(part, carriers, may_be_body: true) }
  if part.headers.content_type() == "multipart/alternative" {
    return one_version_of(part, carriers)
  }

  // Apart from the main part, neither a file nor a resource of a multipart/related is in the body.
  main = main_part_of(part)
  is_related = part.headers.content_type() == "multipart/related"
  var leaves = List<Leaf>()
  for at, inner in part.parts {
    if main is none or main == at or has_parts(inner) {
      leaves.append(leaves_of(inner, carriers))
    } else {
      may_be_body = not (is_related or parts.is_file(inner))
      leaves.append(leaves_of_single(inner, carriers, may_be_body))
    }
  }

  leaves
}

fn has_parts(part: Part) -> Bool { part.is_multipart and not part.parts.is_empty() }

fn leaves_of_single(part: Part, carriers: Carriers, may_be_body: Bool) -> List<Leaf> {
  if parts.is_blank(part) { return [] }
  whole = leaf_of(part, may_be_body)
  bytes = carriers.get(part.start) else return [whole]
  if whole.role != :body { return [whole] }

  // A body comes in pieces if it has uuencoded files in it.
  (texts, files) = uuencoded.split(bytes)
  var leaves = List<Leaf>()
  for at, text in texts {
    piece = parts.with_body(part, text)
    leaves.push(Leaf { part: piece, role: :body, is_file: whole.is_file, is_below_file: at > 0 })
  }

  // A hop log counts even if only its begin line is left, since it might have voided the path.
  for file in take files {
    if file.has_lines or hops.is_hop_log(file.part) {
      leaves.push(leaf_of(file.part, may_be_body: false))
    }
  }

  leaves.retain(leaf => not parts.is_blank(leaf.part))
  leaves
}

fn leaf_of(take part: Part, may_be_body: Bool) -> Leaf {
  if hops.is_hop_log(part) { return Leaf { part, role: :hop_log, is_file: true } }

  is_file = parts.is_file(part)
  is_body = may_be_body
    and part.headers.content_type() is "text/plain" | "text/html"
    and not parts.is_attachment(part)
  Leaf { part, role: if is_body { :body } else { :beside_body }, is_file }
}

// It's the first, unless a multipart/related names another to start with. A picture message has
// none, since it starts with its media or a script that shows them, and has its text below.
fn main_part_of(multipart: Part) -> Int? {
  first = try multipart.parts.find_where(may_be_main)
  if multipart.headers.content_type() != "multipart/related" { return first }

  start = multipart.headers.param_lossy("Content-Type", "start")
  named = multipart.parts.find_where(inner => {
    start is some(id) and has_id(inner, id) and may_be_main(inner)
  })

  main = named else first
  kind = multipart.parts[main].headers.content_type()
  is_media = kind == "application/smil" or kind.cut('/').0 is "image" | "audio" | "video"
  if is_media { none } else { main }
}

fn may_be_main(part: Part) -> Bool {
  part.is_multipart or not (parts.is_blank(part) or hops.is_hop_log(part))
}

fn has_id(part: Part, id: Str) -> Bool {
  part.headers.get("Content-ID") is some(own) and own.trim_chars(angles) == id.trim_chars(angles)
}

const angles = ascii_set("<>")

// Chooses the last version that has plain text, or else the last that has HTML. With neither, it
// keeps each version that's text, or if none is, all of them. Files have no say, and are all kept.
fn one_version_of(alternative: Part, carriers: Carriers) -> List<Leaf> {
  versions = alternative.parts.map(version => leaves_of(version, carriers))
  chosen = last_with(versions, "text/plain") else last_with(versions, "text/html")
  has_text = versions.any(version => {
    version.any(leaf => not leaf.is_file and parts.is_text(leaf.part))
  })

  var leaves = List<Leaf>()
  for at, version in take versions {
    if chosen == at {
      leaves.append(version)
      continue
    }

    // Only plain text and HTML can be a piece of a version. Any other part is a whole one.
    is_whole = not alternative.parts[at].is_multipart
    for leaf in take version {
      has_rival = chosen is not none or (has_text and not parts.is_text(leaf.part))
      if not leaf.is_file and has_rival and (is_whole or leaf.role == :body) { continue }
      leaves.push(if leaf.role == :body { Leaf { ..leaf, role: :beside_body } } else { leaf })
    }
  }

  leaves
}

fn last_with(versions: [List<Leaf>], content_type: Str) -> Int? {
  versions.find_last_where(version => version.any(leaf => {
    leaf.role == :body and not leaf.is_file and leaf.part.headers.content_type() == content_type
  }))
}
