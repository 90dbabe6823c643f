// Reads an mbox export into an audit, one message at a time.
import system
import extra/mbox
import ./audit { Audit }
import ./message

// `source` returns the next piece of the file, or none at its end.
pub fn read<E>(source: fn() -> List<u8>? fails E) -> Audit {
  var reader = mbox.Reader.new()

  // One huge message mustn't end the audit of all the others.
  reader.max_message_bytes = system.no_limit

  // A sender can write a Content-Length that would hide the next message inside its own.
  reader.trusts_content_length = false

  var audit = Audit.new()
  while reader.next(() => source()) is some(mail) {
    audit.add(message.read(mail, audit.next_position()))
  }

  audit
}
