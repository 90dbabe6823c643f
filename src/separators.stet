// Finds the separator lines that extra/mbox takes for body text, such as "From MAILER-DAEMON" or
// "From root" with no date, one after a byte order mark, or one that an interrupted write left in
// the middle of a line. Each would hide its message inside the one before.
import zone
import extra/mbox
import ./newlines { line_endings }

// `rest` runs from the start of a line. Some exports don't quote the From lines of a body, so it
// takes more than that word to begin a message.
fn begins_with_separator(rest: [u8]) -> Bool {
  (line, below) = rest.cut('\n')
  sender = line.strip_prefix("From ")?.trim() else return false
  if sender.starts_with(":") { return false }  // This is an old spelling of the From header.
  sender == "MAILER-DAEMON" or begins_with_mail_header(below else [])
}

// Whether there's a run of header fields, one of which is mail's own and not just a "Note: ...".
fn begins_with_mail_header(text: [u8]) -> Bool {
  for line in text.split('\n') {
    if line.starts_with(" ") or line.starts_with("\t") { continue }
    (before_colon, some(_)) = line.cut(':') else return false
    name = before_colon.trim_end()
    if name.has(' ') { return false }
    if mail_fields.any(field => name.equals_no_case_ascii(field)) { return true }
  }

  false
}

const mail_fields: List<Text> = [
  "Return-Path", "Received", "Message-ID", "Date", "From", "To", "Subject", "Content-Type",
  "X-Bulletin-Number", "X-Origin-Station", "X-Gateway-Trace",
]

// Whether the "From " at `at`, which isn't the start of `stored`, begins a message.
fn begins_message(stored: [u8], at: Size) -> Bool {
  require 0 < at <= stored.size

  if stored[at - 1] == '\n' { return begins_with_separator(stored[at..]) }

  // extra/mbox sees no separator after a mark, not even one of the kinds that it knows.
  if without_last_marks(stored[..at]).ends_with("\n") {
    (line, _) = stored[at..].cut('\n')
    return begins_with_separator(stored[at..]) or parse_line(line) is not none
  }

  begins_with_full_separator(stored[at..]) and not is_quoting(stored[..at])
}

const byte_order_mark = "\u{feff}"

// Each export that was joined to a mailbox may begin with a mark, and an empty one has nothing
// else.
pub fn without_last_marks(bytes: [u8]) -> [u8] {
  var rest = bytes
  while rest.strip_suffix(byte_order_mark) is some(shorter) { rest = shorter }
  rest
}

// No export quotes a "From " in the middle of a line, so there it takes a sender, a date in the
// mailbox's own format and a header field below.
fn begins_with_full_separator(rest: [u8]) -> Bool {
  (line, some(below)) = rest.first_items(max_line_bytes).cut('\n') else return false
  (name, some(_)) = below.cut(':') else return false
  if name.is_empty() or name.any(byte => byte.is_space()) { return false }
  found = parse_line(line) else return false
  found.received_at is not none and found.sender.words().count() == 1
}

const max_line_bytes = 1000  // RFC 5322's limit

// Whether the last line of `before` quotes what follows, as a reply does, or is the name of a field
// in which mail programs keep an earlier separator, such as X-Mailbox-Line or Mail-From.
fn is_quoting(before: [u8]) -> Bool {
  (earlier, last) = before.cut_last('\n')
  start = (last else earlier).trim_end_chars(quote_marks).lower_ascii()
  start.is_empty() or start.ends_with("-line:") or start.ends_with("-from:")
}

const quote_marks = ascii_set("> \t")

// What extra/mbox makes of a line, if it takes it for a separator.
fn parse_line(line: [u8]) -> mbox.Message? {
  messages = mbox.parse(concat([line, "\n"])) catch _ { return none }
  messages.first()
}

// The time on a separator line, which is in UTC unless it has a zone.
pub fn time_on(line: [u8]) -> Moment? {
  if (try parse_line(line)).received_at is some(time) { return time }

  // extra/mbox reads no date that names its zone, or that has no seconds.
  (_, after_sender) = (try line.strip_prefix("From ")).cut(' ')
  date = (try after_sender).utf8_lossy()
  parsed = try zone.parse_email_date(date.trim())
  if parsed.has_unknown_zone or not date.has(':') { return none }
  :unique(time) = parsed.moment_in(zone.Zone.new_utc()) else panic("UTC's clocks never change")
  time
}

// extra/mbox refuses a file that begins with such a line, so this makes its sender a dash, which it
// knows. It also drops byte order marks and blank lines from before that line.
pub fn with_known_first_line(opening: [u8]) -> List<u8> {
  var rest = opening.trim_start_chars(line_endings)
  while rest.strip_prefix(byte_order_mark) is some(after) {
    rest = after.trim_start_chars(line_endings)
  }

  (line, _) = rest.cut('\n')
  if not begins_with_separator(rest) or parse_line(line) is not none { return rest }

  // It also refuses a lone CR, which a write leaves if it's interrupted just before the LF.
  (before_cr, after_cr) = line["From ".size..].cut('\r')
  concat(["From - ", before_cr, after_cr else [], rest[line.size..]])
}

// `stored` begins with a separator line of its own, which doesn't count.
spec fn is_separator_at(stored: [u8], at: Int) -> Bool {
  appears_at(stored, "From ", at) and at > 0 and begins_message(stored, at)
}

// Where each separator line begins, of those that begin before `end`.
pub spec fn offsets(stored: [u8], end: Int) -> [Int] {
  range_list(0, end).filter(at => is_separator_at(stored, at))
}

// Returns where the next separator line begins, or the size if there's none.
fn next_separator(stored: [u8], start: Size) -> Size {
  require start <= stored.size
  claim start <= result <= stored.size
  claim result == stored.size or is_separator_at(stored, result)
  claim every at in start..result { not is_separator_at(stored, at) }

  var rest_at = start
  while rest_at < stored.size {
    offset = stored[rest_at..].find_bytes("From ") else break
    at = rest_at + offset
    if at > 0 and begins_message(stored, at) { return at }
    rest_at = at + 1
  }

  stored.size
}

// Cuts what extra/mbox took for one message before each further separator line. Its From lines
// have to be still quoted, since a quoted one is never a separator.
pub fn split(stored: [u8]) -> List<[u8]> {
  // It's cut at every separator, and nowhere else.
  spec cuts = [0] + offsets(stored, stored.size) + [stored.size]
  claim result.size == cuts.size - 1
  claim every index, piece in result { stored.slice(cuts[index], cuts[index + 1]) == piece }

  // No byte is lost, or lands in two messages.
  claim result.flat_map(piece => piece) == stored

  var pieces = List<[u8]>(), start = 0, end = next_separator(stored, 0)
  while end < stored.size {
    invariant 0 <= start <= end <= stored.size
      and (end == stored.size or is_separator_at(stored, end))
    invariant pieces.flat_map(piece => piece) == stored[..start]
    invariant pieces.size == offsets(stored, end).size
      and ([0] + offsets(stored, end))[pieces.size] == start
    invariant every index, piece in pieces {
      stored.slice(([0] + offsets(stored, end))[index], offsets(stored, end)[index]) == piece
    }

    pieces.push(stored[start..end])
    start = end
    end = next_separator(stored, start + 1)
    proof one_more_offset(stored, start, end)
  }

  pieces.push(stored[start..])
  pieces
}

proof fn one_more_offset(stored: [u8], start: Int, end: Int) {
  require 0 <= start < end <= stored.size, is_separator_at(stored, start)
  require every at in start + 1..end { not is_separator_at(stored, at) }
  claim offsets(stored, end) == offsets(stored, start) + [start]
  decreases end

  if end > start + 1 { one_more_offset(stored, start, end - 1) }
}
