// Writes an audit for the coordinator to read.
import printf
import ./audit { Audit }
import ./bulletin { BulletinCopy, in_mailbox_order }
import ./record { Delay }
import ./relay { RelayPath }
import ./texts { Version }
import ./wording { Wording }

// `is_brief` is whether to list paths without their unused aliases.
pub fn write<E>(audit: Audit, add: fn([u8]) fails E, is_brief: Bool = false) {
  for _, copies in audit.bulletins { add("{record_text(copies, is_brief)}\n") }

  if not audit.unreadable.is_empty() {
    add("Unreadable messages:\n")
    for message in audit.unreadable {
      subject = if message.subject.is_blank() { "" } else { " \"{printable(message.subject)}\"" }
      add("  message {message.position}{subject}: {message.reason.message}\n")
    }

    add("\n")
  }

  add(summary(audit))
}

fn summary(audit: Audit) -> Text {
  messages = audit.message_count.with_noun("message", "messages")
  copies = copy_count(audit.bulletins.map((_, group) => group.size).sum())
  bulletins = audit.bulletins.size.with_noun("bulletin", "bulletins")
  "{messages}: {copies} of {bulletins}, {audit.unreadable.size.with_commas()} unreadable\n"
}

fn record_text(copies: [BulletinCopy], is_brief: Bool) -> Text {
  proved require in_mailbox_order(copies)

  id = copies[0].id
  heading = "Bulletin {id.number} from {id.station}: {copy_count(copies.size)}\n"
  heading
    + arrival_section(copies)
    + path_section(copies, is_brief)
    + delay_section(copies)
    + text_section(copies)
    + unread_section(copies)
}

fn arrival_section(copies: [BulletinCopy]) -> Text {
  earliest = record.earliest_arrival(copies) else return "  Earliest arrival: unknown\n"
  time = "{earliest.time}".replace(".000Z", "Z")  // Mail's times are in whole seconds.
  "  Earliest arrival: {time} (message {earliest.position})\n"
    + line_about("No arrival time", copies, found => found.arrival is none)
}

fn path_section(copies: [BulletinCopy], is_brief: Bool) -> Text {
  proved require in_mailbox_order(copies)

  paths = record.distinct_paths(copies, is_brief)
  var section = if paths.is_empty() { "" } else { "  Paths:\n" }
  for path, listing in paths {
    standing = listing.standing.name.pad_end("unconfirmed".size)
    section.add("    {standing}  {path_text(path)} ({message_list(listing.positions)})\n")
  }

  section
    + line_about("No path", copies, found => found.evidence.paths.is_empty())
    + line_about("Unreadable trace", copies, found => found.evidence.damage.has(:trace))
    + line_about("Unreadable hop log", copies, found => found.evidence.damage.has(:hop_log))
    + line_about(
      "Unreadable routing lines",
      copies,
      found => found.evidence.damage.has(:routing_lines),
    )
    + line_about("Paths that disagree", copies, found => not found.evidence.agrees())
}

// Calls are in upper case, so none can pass for "direct".
fn path_text(path: RelayPath) -> Text {
  if path.hops.is_empty() { return "direct" }
  path.hops.map(hop => if hop.is_used { "{hop.call}*" } else { hop.call }).join(",")
}

fn delay_section(copies: [BulletinCopy]) -> Text {
  backward =
    line_about("Clock runs backward", copies, found => found.legs.any(leg => leg.is_backward()))
  Delay { leg, position } = record.slowest_leg(copies) else return backward
  "  Slowest leg: {leg.from} to {leg.to}, {leg.duration / 1m} min (message {position})\n{backward}"
}

fn text_section(copies: [BulletinCopy]) -> Text {
  comparison = texts.compare(copies)
  var section = match comparison.common {
    some(common) => version_text("Text", common)
    none => "  No text has more copies than every other.\n"
  }

  for version in comparison.differing { section.add(version_text("Differing text", version)) }
  section
}

// The bar keeps a bulletin's own words from passing for lines of the report.
fn version_text(label: Str, version: Version) -> Text {
  heading = "  {label} ({message_list(version.positions)}):"
  if version.wording.text.is_empty() { return "{heading} empty\n" }

  var block = "{heading}\n"
  for line in version.wording.text.split('\n') {
    block.add(if line.is_empty() { "    |\n" } else { "    | {printable(line)}\n" })
  }

  for line in unclear_lines(version.wording) {
    block.add("    As sent: {line.map(escaped).join("")}\n")
  }

  block
}

// The bytes of each line that has noise or a control character. Those are all shown as U+FFFD, and
// two texts may differ in nothing else.
fn unclear_lines(wording: Wording) -> List<[u8]> {
  noisy = wording.as_sent.split('\n').filter(line => line.utf8() is none)
  as_shown = noisy.map(line => line.utf8_lossy())

  // A noisy line takes the place of its own line of the text, so that one with both is listed once.
  var lines = List<[u8]>(), next = 0
  for line in wording.text.split('\n') {
    if next < noisy.size and as_shown[next].trim_prefix("\u{feff}") == line {
      lines.push(noisy[next])
      next += 1
    } else if line.chars.any(c => c != '\t' and c.is_unsafe_to_print()) {
      lines.push(line.bytes)
    }
  }

  lines + noisy[next..]
}

fn escaped(byte: u8) -> Text {
  is_plain = byte is ' '..='~' and byte != '\\'
  if is_plain { "{Char(byte)}" } else { "\\x{byte.hex(2).upper_ascii()}" }
}

fn unread_section(copies: [BulletinCopy]) -> Text {
  proved require in_mailbox_order(copies)

  record.unread_parts(copies)
    .map((name, positions) => "  Not read: {printable(name)} ({message_list(positions)})\n")
    .join("")
}

// Returns a line that names the copies that `applies` to, or nothing if there are none.
fn line_about(label: Str, copies: [BulletinCopy], applies: fn(BulletinCopy) -> Bool) -> Text {
  positions = copies.filter_map(found => if applies(found) { found.position } else { none })
  if positions.is_empty() { "" } else { "  {label}: {message_list(positions)}\n" }
}

fn message_list(positions: [Int]) -> Text {
  numbers = positions.map(position => "{position}").join(", ")
  if positions.size == 1 { "message {numbers}" } else { "messages {numbers}" }
}

fn copy_count(count: Int) -> Text { count.with_noun("copy", "copies") }

// Keeps mail from sending commands to the terminal. Tabs are harmless, and line up tables.
fn printable(line: Str) -> Text {
  line.split('\t').map(cell => printf.replace_control_chars(cell)).join("\t")
}
