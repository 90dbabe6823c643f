// Reads one mail message as a copy of a bulletin.
import extra/mime { Headers }
import ./bulletin { BulletinCopy, Reading, Reason, Unreadable }
import ./contents { Contents }
import ./identity
import ./received

// `on_separator` is the time on the line that begins the message in its mailbox.
pub fn read(
  mail: [u8],
  on_separator: Moment?,
  position: Int,
  reads_blocks: Bool = false,
) -> Reading {
  claim result.position() == position

  (root, problems) = mime.parse(mail, mime.Limits {})
  found = {
    // After any problem a header or a part may be missing, and that one might have voided the path.
    if not problems.is_empty() { fail Reason.malformed }
    id = identity.read(root.headers)
    Contents { evidence, wording, unread, legs } = contents.read(root, id.station, reads_blocks)
    BulletinCopy {
      position,
      id,
      arrival: arrival(root.headers, on_separator),
      evidence,
      wording,
      unread,
      legs,
    }
  } catch reason {
    return unreadable(root.headers, reason, position)
  }

  :readable(found)
}

// Reading blocks never changes a message's bulletin, its arrival, or whether and why it's
// unreadable.
pub proof fn blocks_change_no_filing(mail: [u8], on_separator: Moment?, position: Int) {
  claim if read(mail, on_separator, position, false) returns plain {
    if read(mail, on_separator, position, true) returns with_blocks {
      is_filed_alike(plain, with_blocks)
    }
  }
}

spec fn is_filed_alike(a: Reading, b: Reading) -> Bool {
  match a {
    :readable(found) =>
      b is :readable(other) and other.id == found.id and other.arrival == found.arrival
    :unreadable(_) => b == a
  }
}

pub fn unreadable(headers: Headers, reason: Reason, position: Int) -> Reading {
  claim result.position() == position

  :unreadable(Unreadable { position, subject: headers.get_text("Subject") else "", reason })
}

// The Date header is no arrival, since the sender writes it. Some exporters put the start of 1970
// on the separator line when they have no date, and may write it in local time.
fn arrival(headers: Headers, on_separator: Moment?) -> Moment? {
  if received.delivery_time(headers) is some(time) { return time }
  stored_at = try on_separator
  if stored_at < Moment.epoch() + 24h { none } else { stored_at }
}
