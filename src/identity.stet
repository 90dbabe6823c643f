// Finds which bulletin a message is a copy of.
import unicode
import extra/mime { Headers }
import ./bulletin { BulletinId, Reason }
import ./punctuation { is_mark_or_space }

// The number and the station each come from their own header, or else from the subject.
pub fn read(headers: Headers) -> BulletinId {
  in_subject = parse_subject(headers.get_text("Subject") else "")
  number = sole_value(headers, "X-Bulletin-Number") else in_subject?.number
  station = sole_value(headers, "X-Origin-Station") else in_subject?.station
  (some(known_number), some(known_station)) = (number, station) else fail Reason.unidentified

  if is_garbled(known_number) or is_garbled(known_station) { fail Reason.garbled }
  BulletinId { number: known_number, station: known_station }
}

// Each gateway may add the header again, which is fine as long as they agree.
fn sole_value(headers: Headers, name: Str) -> Text? {
  values = headers.get_all(name)
    .map(value => copy unicode.trim(mime.decode_header_text(value)))
    .filter(value => not value.is_empty())
  first = try values.first()
  folded = unicode.fold_full(first)
  if values.any(value => unicode.fold_full(value) != folded) { fail Reason.ambiguous }
  first
}

// Every undecodable byte becomes U+FFFD, so with one in them, two different ids could match.
fn is_garbled(value: Str) -> Bool {
  value.char_list().any(c => c == '\u{fffd}' or c.is_unsafe_to_print())
}

// Reads a subject such as "[net] Bulletin 42 de W1AW: Flood". A reply's subject doesn't match.
fn parse_subject(subject: Str) -> BulletinId? {
  words = without_list_tags(subject).words().list()
  if not (try words.first()).equals_no_case_ascii("bulletin") { return none }

  link_at = try words.find_where(word => {
    word.equals_no_case_ascii("de") or word.equals_no_case_ascii("from")
  })

  number = try number_in(words[1..link_at].join(" "))
  BulletinId { number, station: try station_in(words[link_at + 1..].join(" ")) }
}

// A question mark stays, since it may stand for a lost digit.
fn number_in(marked: Str) -> Text? {
  number = punctuation.trim_unpaired(marked, c => c != '?' and is_mark_or_space(c))
  is_one_word = not (number.has(' ') or number.has(':'))
  if is_one_word and number.bytes.any(byte => byte.is_digit()) { number } else { none }
}

// `rest` is the end of the subject. Anything may follow a call sign. Any other name counts only if
// it's the one word before any colon, since "Shelter" may be the start of "Shelter 1".
fn station_in(rest: Str) -> Text? {
  (marks, unmarked) = unicode.split_prefix_where(rest, is_mark_or_space)
  if marks.contains(": ") { return none }  // The station was left out, and this is the title.

  heading = unmarked.cut(':').0.trim_end()
  end = breaks.filter_map(mark => heading.find_bytes(mark)).min() else heading.size
  name = punctuation.trim_unpaired(rest[..marks.size + end], is_mark_or_space)
  if is_call_sign(name) { return name }

  is_whole_name = not (marks.has(' ') or heading.has(' '))
    and heading[end..].chars.all(punctuation.is_mark)
    and not name.bytes.all(byte => byte.is_digit())
  if is_whole_name { name } else { none }
}

// What ends a call sign.
const breaks: List<Text> = [" ", ",", ";", "(", "–", "—", "...", "…"]

// A call sign has a digit after a letter, as W1AW and 2E0ABC do, and "2nd" doesn't.
fn is_call_sign(word: Str) -> Bool {
  letter_at = word.bytes.find_where(byte => byte.is_letter()) else return false
  word.bytes[letter_at..].any(byte => byte.is_digit())
}

fn without_list_tags(subject: Str) -> Str {
  var rest = subject.trim_start()
  while rest.starts_with("[") and rest.cut(']') is (_, some(after)) { rest = after.trim_start() }
  rest
}
