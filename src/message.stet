// Reads one mail message as a copy of a bulletin.
import extra/mime { Headers, Part }
import ./bulletin { BulletinCopy, Reading, Reason, Unreadable }
import ./hops
import ./identity
import ./parts
import ./received
import ./wording { Wording }

// `on_separator` is the time on the line that begins the message in its mailbox.
pub fn read(mail: [u8], on_separator: Moment?, position: Int) -> Reading {
  claim result.position() == position

  (root, problems) = mime.parse(mail, mime.Limits {})
  found = {
    // After any problem a header or a part may be missing, and that one might have voided the path.
    if not problems.is_empty() { fail Reason.malformed }
    BulletinCopy {
      position,
      id: identity.read(root.headers),
      arrival: arrival(root.headers, on_separator),
      evidence: hops.evidence_in(root),
      wording: wording_of(root),
    }
  } catch reason {
    return unreadable(root.headers, reason, position)
  }

  :readable(found)
}

pub fn unreadable(headers: Headers, reason: Reason, position: Int) -> Reading {
  claim result.position() == position

  :unreadable(Unreadable { position, subject: headers.get_text("Subject") else "", reason })
}

// The Date header is no arrival, since the sender writes it. Some exporters put the start of 1970
// on the separator line when they have no date, and may write it in local time.
fn arrival(headers: Headers, on_separator: Moment?) -> Moment? {
  if received.delivery_time(headers) is some(time) { return time }
  stored_at = try on_separator
  if stored_at < Moment.epoch() + 24h { none } else { stored_at }
}

// A gateway may attach the bulletin as a text file, so those are compared along with the body.
fn wording_of(root: Part) -> Wording {
  tree = pruned(root)
  body = tree.body_parts("text/plain")
  body_starts = Set.of(body.map(part => part.start))
  attached = tree.attachments().filter(part => is_text(part) and not body_starts.has(part.start))

  var wording = Wording { text: "" }
  for part in body + attached {
    if hops.is_hop_log(part) { continue }
    bytes = parts.decoded(part) else fail Reason.undecodable

    // Radio noise that isn't valid in the charset just makes the text differ.
    wording.append(Wording.of(part.text_lossy(), bytes))
  }

  wording
}

// Many gateways label every file application/octet-stream, and a uuencoded one has only its name.
fn is_text(part: Part) -> Bool {
  part.headers.content_type().starts_with("text/")
    or (part.headers.file_name() else "").lower_ascii().ends_with(".txt")
}

// Leaves out what would spoil the choice of one version from a multipart/alternative. A hop log or
// a blank part could be chosen in place of the text, and a version in a format such as
// text/enriched would count again as an attachment.
fn pruned(part: Part) -> Part {
  kept = part.parts.filter_map(inner => {
    is_decoy = not inner.is_multipart and (hops.is_hop_log(inner) or parts.is_blank(inner))
    if is_decoy { none } else { pruned(inner) }
  })

  var rest = Part { ..part, parts: kept }
  has_versions = part.headers.content_type() == "multipart/alternative"
  if has_versions and not rest.body_parts("text/plain").is_empty() {
    rest.parts.retain(inner => {
      inner.is_multipart or inner.headers.content_type() is "text/plain" | "text/html"
    })
  }

  rest
}
