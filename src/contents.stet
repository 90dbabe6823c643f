// Reads a message's parts. Each is compared as text, read as a hop log or named as not read, unless
// it's blank or another version of the body.
import extra/mime { Part }
import ./blocks { Block }
import ./bulletin { Reason }
import ./hops
import ./parts
import ./relay { Evidence }
import ./routing { Leg }
import ./wording { Wording }

pub data Contents { evidence: Evidence, wording: Wording, unread: List<Text>, legs: List<Leg> }

// `station` is the bulletin's own, and `reads_blocks` is whether to look for routing lines.
pub fn read(root: Part, station: Str, reads_blocks: Bool) -> Contents {
  attached = root.attachments()
  hop_logs = attached.filter(part => hops.is_hop_log(part))

  // A gateway may attach the bulletin as a text file, so those are compared along with the body.
  var tree = copy root
  prune(edit tree)
  body = tree.body_parts("text/plain")
  body_starts = Set.of(body.map(part => part.start))
  beside_body = tree.attachments().filter(part => not body_starts.has(part.start))
  var texts = body + beside_body.filter(part => is_text(part))
  texts.retain(part => not hops.is_hop_log(part))

  // A file of its own is no version of the body, even if it was pruned as one.
  var seen = Set.of(texts.map(part => part.start) + hop_logs.map(part => part.start))
  files = attached.filter(part => not seen.has(part.start) and parts.is_file(part))
  var unread = List<Text>()
  for part in (beside_body + files).sorted_by(other => other.start) {
    if not seen.add(part.start) or parts.is_blank(part) { continue }
    unread.push(parts.spelled_name(part) else part.headers.content_type())
  }

  // A body comes in pieces if it has uuencoded files in it, and what's below one is only text.
  file_ends = Set.of(beside_body.map(part => part.end))
  (wording, found) = read_texts(texts, part => {
    reads_blocks and not (body_starts.has(part.start) and file_ends.has(part.start))
  })

  var evidence = hops.evidence_in(root.headers, hop_logs), legs = List<Leg>()
  for block in found {
    match block {
      :absent => {}
      :damaged => hops.note(edit evidence, :routing_lines, none)
      :readable(stamps) => {
        hops.note(edit evidence, :routing_lines, routing.hops_of(stamps, station))
        legs.append(routing.legs_of(stamps))
      }
    }
  }

  Contents { evidence, wording, unread, legs }
}

// The blocks are in the order of the message, which may have a file before its body.
fn read_texts(texts: [Part], may_have_block: fn(Part) -> Bool) -> (Wording, List<Block>) {
  claim if every part in texts { parts.decoded(part) is not none } {
    succeeds
  } else {
    fails Reason.undecodable
  }

  var wording = Wording { text: "" }, found = List<(Size, Block)>()
  for part in texts {
    bytes = parts.decoded(part) else fail Reason.undecodable

    // Radio noise that isn't valid in the charset just makes the text differ.
    if may_have_block(part) {
      (block, rest) = blocks.take_off(part, bytes)
      found.push((part.start, block))
      wording.append(rest)
    } else {
      wording.append(Wording.of(part.text_lossy(), bytes))
    }
  }

  found.sort_by(((start, _)) => start)
  (wording, found.map(((_, block)) => block))
}

// Many gateways label every file application/octet-stream, and a uuencoded one has only its name.
fn is_text(part: Part) -> Bool {
  part.headers.content_type().starts_with("text/")
    or (part.headers.file_name() else "").lower_ascii().ends_with(".txt")
}

// Leaves out what would spoil the choice of one version from a multipart/alternative. A hop log or
// a blank part could be chosen in place of the text, and a version in a format such as
// text/enriched or PDF would count again as an attachment.
fn prune(edit part: Part) {
  if not part.is_multipart or part.parts.is_empty() { return }

  // With no parts left it would pass for an attachment, which has all of them in its body.
  part.body = []
  part.parts.retain(inner => {
    inner.is_multipart or not (hops.is_hop_log(inner) or parts.is_blank(inner))
  })

  for edit inner in part.parts { prune(edit inner) }
  if part.headers.content_type() != "multipart/alternative" { return }

  if not part.body_parts("text/plain").is_empty() {
    part.parts.retain(inner => {
      inner.is_multipart or inner.headers.content_type() is "text/plain" | "text/html"
    })
  } else if part.attachments().any(inner => is_text(inner)) {
    part.parts.retain(inner => inner.is_multipart or is_text(inner))
  }
}
