// Reads an mbox export into an audit, one message at a time.
import system
import extra/mbox
import ./audit { Audit }
import ./message
import ./separators

// `source` returns the next piece of the file, or none at its end.
pub fn read<E>(source: fn() -> List<u8>? fails E) -> Audit {
  var reader = mbox.Reader.new()

  // One huge message mustn't end the audit of all the others.
  reader.max_message_bytes = system.no_limit

  // A sender can write a Content-Length that would hide the next message inside its own.
  reader.trusts_content_length = false

  // Only its quoting tells a body's From line from a separator that the reader has missed.
  reader.keeps_quoting = true

  var opening = List<u8>(), has_more = true
  while has_more and opening.size < opening_bytes {
    if source() is some(piece) { opening.extend(piece) } else { has_more = false }
  }

  var unread: List<u8>? = separators.with_known_first_line(opening), audit = Audit.new()
  while reader.next(() => unread.take() else if has_more { source() } else { none })
      is some(stored) {
    add_messages(edit audit, stored)
  }

  audit
}

// How far to look for the header below the file's first line.
const opening_bytes = 64 << 10

fn add_messages(edit audit: Audit, stored: mbox.Message) {
  // Each separator that the reader missed adds a message.
  claim audit.message_count
    == old audit.message_count + 1 + separators.offsets(stored.bytes, stored.bytes.size).size

  for index, piece in separators.split(stored.bytes) {
    // Every piece but the first still has its separator line, on which the reader found no time.
    mail = if index == 0 { piece } else { piece.cut('\n').1 else [] }
    time = if index == 0 { stored.received_at } else { none }
    position = audit.next_position()
    audit.add(
      if mail.contains(">From ") {
        message.read(unquoted(mail), time, position)
      } else {
        message.read(mail, time, position)  // Most messages need no copy.
      }
    )
  }
}

// Takes one > off each line that begins with some of those and then "From ".
fn unquoted(quoted: [u8]) -> List<u8> {
  var bytes = List<u8>()
  for line in quoted.split_inclusive('\n') {
    is_quoted = line.starts_with(">") and line.trim_start_chars(">").starts_with("From ")
    bytes.extend(if is_quoted { line[1..] } else { line })
  }

  bytes
}
