// Lists a message's parts in order, each once and with one role. It leaves out only those that are
// blank or another version of the body. The lists that extra/mime makes won't do, since they let a
// file take the body's place or its words, and have a part with a name in both.
import extra/mime { Part }
import ./hops
import ./parts
import ./pieces { Piece }
import ./uuencoded

// What a part is to its message. A file has a name or is marked as an attachment, and so is never
// a version of the body.
pub type Role =
  | plain_body
  | html_body
  | named_body  // a file of plain text or HTML that stands where a body would
  | other_text  // such as enriched text, or a page's resource
  | text_file   // A gateway may attach the bulletin as one.
  | hop_log
  | other_part  // anything else that's no file, such as a picture with no name
  | other_file

pub fn Role.is_body(self) -> Bool { self is :plain_body | :html_body | :named_body }

// A body that has uuencoded files is decoded and cut up, so its pieces aren't parts of the message.
pub type Extent = whole(read Part) | top_of_body(Piece) | below_file(Piece) | file(Piece)

pub data Leaf { role: Role, extent: Extent }

pub fn Leaf.part(self) -> Part {
  match @extent {
    :whole(part) => part
    :top_of_body(piece) | :below_file(piece) | :file(piece) => piece.part()
  }
}

pub fn leaves_of(part: Part) -> List<Leaf> {
  if not has_parts(part) { return leaves_of_single(part) }
  if part.headers.content_type() == "multipart/alternative" { return one_version_of(part) }

  // Apart from the main part, neither a file nor a resource of a multipart/related is in the body.
  main = main_part_of(part)
  is_related = part.headers.content_type() == "multipart/related"
  var leaves = List<Leaf>()
  for at, inner in part.parts {
    is_aside = main is not none and main != at and not has_parts(inner)
    if not (is_aside and (is_related or parts.is_file(inner))) {
      leaves.append(leaves_of(inner))
    } else if not parts.is_blank(inner) {
      leaves.push(Leaf { role: role_beside_body(inner), extent: :whole(inner) })
    }
  }

  leaves
}

fn has_parts(part: Part) -> Bool { part.is_multipart and not part.parts.is_empty() }

// `part` stands where a body would.
fn leaves_of_single(part: Part) -> List<Leaf> {
  if parts.is_blank(part) { return [] }
  content_type = part.headers.content_type()
  role = match (role_beside_body(part), content_type[..]) {
    (:other_text, "text/plain") => Role.plain_body
    (:other_text, "text/html") => :html_body
    (:text_file, "text/plain" | "text/html") if not parts.is_attachment(part) => :named_body
    (other, _) => other
  }

  if role.is_body()
      and content_type == "text/plain"
      and parts.decoded(part) is some(bytes)
      and uuencoded.may_have_files(bytes) {
    return pieces_of(part, role, bytes)
  }

  [Leaf { role, extent: :whole(part) }]
}

fn role_beside_body(part: Part) -> Role {
  if hops.is_hop_log(part) { return :hop_log }
  match (parts.is_text(part), parts.is_file(part)) {
    (true, false) => :other_text
    (true, true) => :text_file
    (false, false) => :other_part
    (false, true) => :other_file
  }
}

// Cuts a plain body, which decodes to `bytes`, into its texts and then its uuencoded files.
fn pieces_of(body: Part, role: Role, take bytes: List<u8>) -> List<Leaf> {
  (texts, files) = uuencoded.split(bytes)
  decoded = Frozen.of(bytes)
  text_header = pieces.header_once_decoded(body)
  var leaves = List<Leaf>()
  for at, span in texts {
    piece = Piece { headers: text_header, decoded, span }
    if parts.is_blank(piece.part()) { continue }
    extent = if at == 0 { Extent.top_of_body(piece) } else { :below_file(piece) }
    leaves.push(Leaf { role, extent })
  }

  // A hop log counts even if only its begin line is left, since it might have voided the path.
  for file in take files {
    piece = Piece { headers: take file.headers, decoded, span: file.span }
    part = piece.part()
    if (file.has_lines or hops.is_hop_log(part)) and not parts.is_blank(part) {
      leaves.push(Leaf { role: role_beside_body(part), extent: :file(piece) })
    }
  }

  leaves
}

// It's the first, unless a multipart/related names another to start with. A picture message has
// none, since it starts with its media or a script that shows them, and has its text below.
fn main_part_of(multipart: Part) -> Int? {
  first = try multipart.parts.find_where(may_be_main)
  if multipart.headers.content_type() != "multipart/related" { return first }

  start = multipart.headers.param_lossy("Content-Type", "start")
  named = multipart.parts.find_where(inner => {
    start is some(id) and has_id(inner, id) and may_be_main(inner)
  })

  main = named else first
  kind = multipart.parts[main].headers.content_type()
  is_media = kind == "application/smil" or kind.cut('/').0 is "image" | "audio" | "video"
  if is_media { none } else { main }
}

fn may_be_main(part: Part) -> Bool {
  part.is_multipart or not (parts.is_blank(part) or hops.is_hop_log(part))
}

fn has_id(part: Part, id: Str) -> Bool {
  part.headers.get("Content-ID") is some(own) and own.trim_chars(angles) == id.trim_chars(angles)
}

const angles = ascii_set("<>")

// What's compared of a multipart/alternative.
type Choice = version(Int) | every_text | nothing

// Chooses the last version that has plain text, or else the last that has HTML, or else each that's
// some other text. Files have no say.
fn choice_among(versions: [List<Leaf>]) -> Choice {
  if (last_with(versions, :plain_body) else last_with(versions, :html_body)) is some(at) {
    return :version(at)
  }

  if last_with(versions, :other_text) is none { :nothing } else { :every_text }
}

fn last_with(versions: [List<Leaf>], role: Role) -> Int? {
  versions.find_last_where(version => version.any(leaf => leaf.role == role))
}

// Whether a leaf outside the chosen version only says again what's compared. Plain text and HTML
// can be a piece of a version, but any other part is one only if it's alone, and not in a
// multipart.
table is_another_version(role: Role, is_alone: Bool, choice: Choice) -> Bool {
  :plain_body or :html_body | _    | _                          => true
  :other_text               | true | :version(_)                => true
  :other_part               | true | :version(_) or :every_text => true
  _                         | _    | _                          => false
}

fn one_version_of(alternative: Part) -> List<Leaf> {
  versions = alternative.parts.map(version => leaves_of(version))
  choice = choice_among(versions)
  var leaves = List<Leaf>()
  for at, version in take versions {
    if choice == :version(at) {
      leaves.append(version)
    } else {
      leaves.append(kept_beside(choice, version, is_alone: not alternative.parts[at].is_multipart))
    }
  }

  leaves
}

// What's left of a version that isn't the chosen one.
fn kept_beside(choice: Choice, take version: List<Leaf>, is_alone: Bool) -> List<Leaf> {
  var kept = version
  kept.retain(leaf => not is_another_version(leaf.role, is_alone, choice))

  // A file stands for the body only where its version does.
  for edit leaf in kept {
    if leaf.role == :named_body { leaf.role = :text_file }
  }

  kept
}
