// Reads an mbox export into an audit, one message at a time.
import system
import extra/mbox
import extra/mime
import ./audit { Audit }
import ./bulletin { Reading }
import ./input { Backlog, Feed }
import ./message
import ./separators

// `source` returns the next piece of the file, or none at its end.
pub fn read<E>(source: fn() -> List<u8>? fails E, reads_blocks: Bool = false) -> Audit {
  var audit = Audit.new()
  for_each_stored(source, stored => add_messages(edit audit, stored, reads_blocks))
  audit
}

// Passes on each message that extra/mbox finds, just as it's stored. The reader's own messages
// won't do, since they lack the quoting that tells a body's From line from a separator, and the
// blank line that shows a header to be whole.
fn for_each_stored<E>(source: fn() -> List<u8>? fails E, handle: fn([u8])) {
  var reader = new_reader(), feed = Feed.open(source), backlog = Backlog.new()
  loop {
    found = reader.next(() => {
      piece = try feed.next(source)
      backlog.add(piece)
      piece
    })

    if found is none { return }
    handle(backlog.take_before(reader.offset()).trim_start())
  }
}

fn new_reader() -> mbox.Reader {
  var reader = mbox.Reader.new()

  // One huge message mustn't end the audit of all the others.
  reader.max_message_bytes = system.no_limit

  // A sender can write a Content-Length that would hide the next message inside its own.
  reader.trusts_content_length = false
  reader
}

// `stored` is what the reader took for one message, from its separator line to the next.
fn add_messages(edit audit: Audit, stored: [u8], reads_blocks: Bool) {
  // Each separator that the reader missed adds a message.
  claim audit.message_count
    == old audit.message_count + 1 + separators.offsets(stored, stored.size).size

  pieces = separators.split(stored)
  for at, piece in pieces {
    // A byte order mark before the next separator is no part of this message.
    own = if at + 1 < pieces.size { separators.without_last_marks(piece) } else { piece }
    audit.add(read_piece(own, audit.next_position(), reads_blocks))
  }
}

// Reads a separator line and the message below it.
fn read_piece(piece: [u8], position: Int, reads_blocks: Bool) -> Reading {
  claim result.position() == position

  (separator, below) = piece.cut('\n')
  mail = without_closing_line(below else [])
  time = separators.time_on(separator)
  if not is_whole(piece) {
    message.unreadable(mime.Headers.parse(mail), :cut_short, position)
  } else if mail.contains(">From ") {
    message.read(unquoted(mail), time, position, reads_blocks)
  } else {
    message.read(mail, time, position, reads_blocks)  // Most messages need no copy.
  }
}

// The blank line after a message is the mailbox's own. In UTF-16 it would be half a character.
fn without_closing_line(mail: [u8]) -> [u8] {
  above = mail.strip_suffix("\r\n") else mail.strip_suffix("\n") else mail
  if above.ends_with("\n") { above } else { mail }
}

// In a mailbox, every header has a blank line after it, and every line has its ending.
fn is_whole(piece: [u8]) -> Bool {
  piece.ends_with("\n") and (piece.contains("\n\n") or piece.contains("\n\r\n"))
}

// Takes one > off each line that begins with some of those and then "From ".
fn unquoted(quoted: [u8]) -> List<u8> {
  var bytes = List<u8>()
  for line in quoted.split_inclusive('\n') {
    is_quoted = line.starts_with(">") and line.trim_start_chars(">").starts_with("From ")
    bytes.extend(if is_quoted { line[1..] } else { line })
  }

  bytes
}
