// Reads one mail message as a copy of a bulletin.
import extra/mime { Headers, Part }
import ./bulletin { BulletinCopy, Reading, Reason, Unreadable }
import ./hops
import ./identity
import ./received
import ./wording { Wording }

// `on_separator` is the time on the line that begins the message in its mailbox.
pub fn read(mail: [u8], on_separator: Moment?, position: Int) -> Reading {
  claim result.position() == position

  (root, problems) = mime.parse(mail, mime.Limits {})
  found = {
    // After any problem a header or a part may be missing, and that one might have voided the path.
    if not problems.is_empty() { fail Reason.malformed }
    BulletinCopy {
      position,
      id: identity.read(root.headers),
      arrival: arrival(root.headers, on_separator),
      evidence: hops.evidence_in(root),
      wording: wording_of(root),
    }
  } catch reason {
    subject = root.headers.get_text("Subject") else ""
    return :unreadable(Unreadable { position, subject, reason })
  }

  :readable(found)
}

// The Date header is no arrival, since the sender
// writes it. Some exporters put the start of 1970 on the separator line when they have no date.
fn arrival(headers: Headers, on_separator: Moment?) -> Moment? {
  received.delivery_time(headers)
    else if on_separator == Moment.epoch() { none } else { on_separator }
}

// A gateway may attach the bulletin as a text file, so those are compared along with the body.
fn wording_of(root: Part) -> Wording {
  pruned = without_hop_logs(root)
  body = pruned.body_parts("text/plain")
  body_starts = Set.of(body.map(part => part.start))
  attached = root.attachments().filter(part => {
    part.headers.content_type() == "text/plain" and not body_starts.has(part.start)
  })

  parts = (body + attached).filter(part => not hops.is_hop_log(part))
  bytes =
    parts.map(part => part.decoded_body_strict() catch _ { fail Reason.undecodable }).join("\n")

  // Radio noise that isn't valid in the charset just makes the text differ.
  Wording.of(parts.map(part => part.text_lossy()).join("\n"), bytes)
}

// In a multipart/alternative, a hop log would be chosen in place of the text before it.
fn without_hop_logs(part: Part) -> Part {
  kept = part.parts.filter_map(inner => {
    if not inner.is_multipart and hops.is_hop_log(inner) { none } else { without_hop_logs(inner) }
  })

  Part { ..part, parts: kept }
}
