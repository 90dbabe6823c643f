// Reads a message's parts. Each is compared as text, read as a hop log or named as not read, unless
// it's blank or another version of the body.
import extra/mime { Part }
import ./blocks { Block }
import ./bulletin { Reason }
import ./hops
import ./layout { Leaf }
import ./parts
import ./relay { Evidence }
import ./routing { Leg }
import ./wording { Wording }

pub data Contents { evidence: Evidence, wording: Wording, unread: List<Text>, legs: List<Leg> }

// `station` is the bulletin's own, and `reads_blocks` is whether to look for routing lines.
pub fn read(root: Part, station: Str, reads_blocks: Bool) -> Contents {
  var hop_logs = List<Leaf>(), texts = List<Leaf>(), unread = List<Text>()
  for leaf in take layout.leaves_of(root) {
    match leaf.role {
      :plain_body | :html_body | :named_body | :other_text | :text_file => texts.push(leaf)
      :hop_log => hop_logs.push(leaf)
      :other_part | :other_file => unread.push(parts.label(leaf.part()))
    }
  }

  (wording, found) = read_texts(texts, reads_blocks)
  var evidence = hops.evidence_in(root.headers, hop_logs.map(leaf => leaf.part()))
  var legs = List<Leg>()
  for block in found {
    match block {
      :absent => {}
      :damaged => evidence.add(:routing_lines, none)
      :readable(lines) => {
        evidence.add(:routing_lines, routing.hops_of(lines, station))
        legs.append(routing.legs_of(lines))
      }
    }
  }

  Contents { evidence, wording, unread, legs }
}

// The wording has the body first. The blocks are in the order of the message, which may have a file
// before its body.
fn read_texts(texts: [Leaf], reads_blocks: Bool) -> (Wording, List<Block>) {
  claim if every leaf in texts { parts.decoded(leaf.part()) is not none } {
    succeeds
  } else {
    fails Reason.undecodable
  }

  var body = Wording { text: "" }, beside_body = Wording { text: "" }, found = List<Block>()
  for leaf in texts {
    part = leaf.part()
    bytes = parts.decoded(part) else fail Reason.undecodable
    edit wording = if leaf.role.is_body() { body } else { beside_body }

    // Radio noise that isn't valid in the charset just makes the text differ.
    if reads_blocks and leaf.extent is not :below_file(_) {
      (block, rest) = blocks.take_off(part, bytes)
      found.push(block)
      wording.append(rest)
    } else {
      wording.append(Wording.of(part.text_lossy(), bytes))
    }
  }

  body.append(beside_body)
  (body, found)
}
