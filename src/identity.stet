// Finds which bulletin a message is a copy of.
import unicode
import extra/mime { Headers }
import ./bulletin { BulletinId, Reason }

// The number and the station each come from their own header, or else from the subject.
pub fn read(headers: Headers) -> BulletinId {
  in_subject = parse_subject(headers.get_text("Subject") else "")
  number = sole_value(headers, "X-Bulletin-Number") else in_subject?.number
  station = sole_value(headers, "X-Origin-Station") else in_subject?.station
  (some(known_number), some(known_station)) = (number, station) else fail Reason.unidentified

  if is_garbled(known_number) or is_garbled(known_station) { fail Reason.garbled }
  BulletinId { number: known_number, station: known_station }
}

// Each gateway may add the header again, which is fine as long as they agree.
fn sole_value(headers: Headers, name: Str) -> Text? {
  values = headers.get_all(name)
    .map(value => copy unicode.trim(mime.decode_header_text(value)))
    .filter(value => not value.is_empty())
  first = try values.first()
  folded = unicode.fold_full(first)
  if values.any(value => unicode.fold_full(value) != folded) { fail Reason.ambiguous }
  first
}

// Every undecodable byte becomes U+FFFD, so with one in them, two different ids could match.
fn is_garbled(value: Str) -> Bool {
  value.char_list().any(c => c == '\u{fffd}' or c.is_unsafe_to_print())
}

// Reads a subject such as "[net] Bulletin 42 de W1AW: Flood". A reply's subject doesn't match.
fn parse_subject(subject: Str) -> BulletinId? {
  (heading, _) = without_list_tags(subject).cut(':')
  words = heading.words().list()
  [keyword, number, link, name, ..] = words else return none
  is_bulletin = keyword.equals_no_case_ascii("bulletin")
    and number.bytes.any(byte => byte.is_digit())
    and (link.equals_no_case_ascii("de") or link.equals_no_case_ascii("from"))
  if not is_bulletin { return none }

  station = try station_in(name.trim_chars(punctuation), is_last_word: words.size == 4)
  BulletinId { number: number.trim_chars(punctuation), station }
}

// Anything may follow a call sign. Any other name counts only if nothing does, since
// "Shelter" may be the start of "Shelter 1" or of "Shelter 2".
fn station_in(word: Str, is_last_word: Bool) -> Text? {
  start = word.cut_text("–").0.cut_text("—").0.split_in(breaks)[0].trim_chars(punctuation)
  if is_call_sign(start) { return start }
  is_whole_name = is_last_word and start == word and not word.bytes.all(byte => byte.is_digit())
  if is_whole_name { word } else { none }
}

// A call sign has a digit after a letter, as W1AW and 2E0ABC do, and "2nd" doesn't.
fn is_call_sign(word: Str) -> Bool {
  letter_at = word.bytes.find_where(byte => byte.is_letter()) else return false
  word.bytes[letter_at..].any(byte => byte.is_digit())
}

const punctuation = ascii_set(",.;!()<>\"")
const breaks = ascii_set(",;(")

fn without_list_tags(subject: Str) -> Str {
  var rest = subject.trim_start()
  while rest.starts_with("[") and rest.cut(']') is (_, some(after)) { rest = after.trim_start() }
  rest
}
