// Reads one mail message as a copy of a bulletin.
import extra/mime { Headers, Part }
import ./bulletin { BulletinCopy, Reading, Reason, Unreadable }
import ./hops
import ./identity
import ./parts
import ./received
import ./wording { Wording }

// `on_separator` is the time on the line that begins the message in its mailbox.
pub fn read(mail: [u8], on_separator: Moment?, position: Int) -> Reading {
  claim result.position() == position

  (root, problems) = mime.parse(mail, mime.Limits {})
  found = {
    // After any problem a header or a part may be missing, and that one might have voided the path.
    if not problems.is_empty() { fail Reason.malformed }
    tree = pruned(root)
    texts = texts_in(tree)
    BulletinCopy {
      position,
      id: identity.read(root.headers),
      arrival: arrival(root.headers, on_separator),
      evidence: hops.evidence_in(root),
      wording: wording_of(texts),
      unread: unread_names(root, tree, texts),
    }
  } catch reason {
    return unreadable(root.headers, reason, position)
  }

  :readable(found)
}

pub fn unreadable(headers: Headers, reason: Reason, position: Int) -> Reading {
  claim result.position() == position

  :unreadable(Unreadable { position, subject: headers.get_text("Subject") else "", reason })
}

// The Date header is no arrival, since the sender writes it. Some exporters put the start of 1970
// on the separator line when they have no date, and may write it in local time.
fn arrival(headers: Headers, on_separator: Moment?) -> Moment? {
  if received.delivery_time(headers) is some(time) { return time }
  stored_at = try on_separator
  if stored_at < Moment.epoch() + 24h { none } else { stored_at }
}

// A gateway may attach the bulletin as a text file, so those are compared along with the body.
fn texts_in(tree: Part) -> List<Part> {
  body = tree.body_parts("text/plain")
  body_starts = Set.of(body.map(part => part.start))
  attached = tree.attachments().filter(part => is_text(part) and not body_starts.has(part.start))
  (body + attached).filter(part => not hops.is_hop_log(part))
}

fn wording_of(texts: [Part]) -> Wording {
  var wording = Wording { text: "" }
  for part in texts {
    bytes = parts.decoded(part) else fail Reason.undecodable

    // Radio noise that isn't valid in the charset just makes the text differ.
    wording.append(Wording.of(part.text_lossy(), bytes))
  }

  wording
}

// Names each part that isn't blank, one of `texts`, a hop log or another version of the body, in
// the message's order. `tree` is `root` pruned, so it lacks the other versions.
fn unread_names(root: Part, tree: Part, texts: [Part]) -> List<Text> {
  attached = root.attachments()
  var seen = Set.of(texts.map(part => part.start))
  for part in attached {
    if hops.is_hop_log(part) { seen.add(part.start) }
  }

  // A file of its own is no version of the body, even if it's listed among them.
  candidates = tree.attachments() + attached.filter(part => parts.is_file(part))
  var names = List<Text>()
  for part in candidates.sorted_by(candidate => candidate.start) {
    if not seen.add(part.start) or parts.is_blank(part) { continue }
    names.push(parts.spelled_name(part) else part.headers.content_type())
  }

  names
}

// Many gateways label every file application/octet-stream, and a uuencoded one has only its name.
fn is_text(part: Part) -> Bool {
  part.headers.content_type().starts_with("text/")
    or (part.headers.file_name() else "").lower_ascii().ends_with(".txt")
}

// Leaves out what would spoil the choice of one version from a multipart/alternative. A hop log or
// a blank part could be chosen in place of the text, and a version in a format such as
// text/enriched or PDF would count again as an attachment.
fn pruned(part: Part) -> Part {
  kept = part.parts.filter_map(inner => {
    is_decoy = not inner.is_multipart and (hops.is_hop_log(inner) or parts.is_blank(inner))
    if is_decoy { none } else { pruned(inner) }
  })

  var rest = Part { ..part, parts: kept }

  // A multipart with no parts left would pass for an attachment, with all that it held in its body.
  if part.is_multipart and not part.parts.is_empty() { rest.body = [] }
  if part.headers.content_type() != "multipart/alternative" { return rest }

  if not rest.body_parts("text/plain").is_empty() {
    rest.parts.retain(inner => {
      inner.is_multipart or inner.headers.content_type() is "text/plain" | "text/html"
    })
  } else if rest.attachments().any(inner => is_text(inner)) {
    rest.parts.retain(inner => inner.is_multipart or is_text(inner))
  }

  rest
}
