// Takes the block of routing lines off a part that's compared as text.
import extra/mime { Part }
import ./newlines { ending_count, line_endings }
import ./pieces
import ./routing { RoutingLine }
import ./wording { Wording }

pub type Block = absent | damaged | readable(List<RoutingLine>)

// `bytes` are the part's body with its transfer encoding undone. The wording leaves out a readable
// block, and keeps any other.
pub fn take_off(part: Part, take bytes: List<u8>) -> (Block, Wording) {
  text = part.text_lossy()
  (lines, rest) = routing.find_block(text) else return (:absent, Wording.of(text, bytes))
  parsed = routing.parse_lines(lines) else return (:damaged, Wording.of(text, bytes))

  // The rest is decoded afresh, since a remark may have swayed the guess at an unnamed charset.
  if bytes_of_rest(part, bytes, text, rest) is some(own) {
    return (:readable(parsed), Wording.of(pieces.text_of(part, own), own))
  }

  // Only a noisy text needs its bytes. There, noise may have run a remark into the lines below it.
  if text.contains("\u{fffd}") { return (:damaged, Wording.of(text, bytes)) }
  (:readable(parsed), Wording.of(rest, []))
}

// The bytes that would have been sent for `rest` alone, which is the end of `text`. Returns none if
// the line endings above it aren't those of the bytes, as can happen in ISO-2022-JP and UTF-7.
fn bytes_of_rest(part: Part, bytes: [u8], text: Str, rest: Str) -> List<u8>? {
  mark = byte_order_marks.first_where(known => bytes.starts_with(known)) else []
  ends = line_ends(bytes, mark.size)
  count = ending_count(text.bytes[..text.size - rest.size])
  if rest.is_empty() {
    return if ends.size == count { List<u8>() } else { none }
  }

  start = try ends.get(count - 1)
  if ending_count(pieces.text_of(part, bytes[..start])) != count { return none }
  concat([mark, bytes[start..]])
}

const byte_order_marks: List<List<u8>> = [[0xef, 0xbb, 0xbf], [0xff, 0xfe], [0xfe, 0xff]]

// The offset after each CR and each LF. A text with a block begins with two ASCII characters, at
// `start`, so a zero byte there shows that it's in UTF-16, and in which order.
fn line_ends(bytes: [u8], start: Size) -> List<Int> {
  zero_at = bytes[start..].first_items(2).find(0)
  width = if zero_at is none { 1 } else { 2 }
  var ends = List<Int>(), end = start
  for unit in bytes[start..].chunks(width) {
    end += unit.size
    code = match unit {
      [byte] if zero_at is none => byte
      [0, byte] if zero_at == 0 => byte
      [byte, 0] if zero_at == 1 => byte
      else => continue
    }

    if line_endings.has(code) { ends.push(end) }
  }

  ends
}
