// Finds which bulletin a message is a copy of.
import unicode
import extra/mime { Headers }
import ./bulletin { BulletinId, Reason }

// The number and the station each come from their own header, or else from the subject.
pub fn read(headers: Headers) -> BulletinId {
  in_subject = parse_subject(headers.get_text("Subject") else "")
  number = sole_value(headers, "X-Bulletin-Number") else in_subject?.number
  station = sole_value(headers, "X-Origin-Station") else in_subject?.station
  (some(known_number), some(known_station)) = (number, station) else fail Reason.unidentified

  if is_garbled(known_number) or is_garbled(known_station) { fail Reason.garbled }
  BulletinId { number: known_number, station: known_station }
}

// Each gateway may add the header again, which is fine as long as they agree.
fn sole_value(headers: Headers, name: Str) -> Text? {
  values = headers.get_all(name)
    .map(value => copy unicode.trim(mime.decode_header_text(value)))
    .filter(value => not value.is_empty())
  first = try values.first()
  folded = unicode.fold_full(first)
  if values.any(value => unicode.fold_full(value) != folded) { fail Reason.ambiguous }
  first
}

// Every undecodable byte becomes U+FFFD, so with one in them, two different ids could match.
fn is_garbled(value: Str) -> Bool {
  value.char_list().any(c => c == '\u{fffd}' or c.is_unsafe_to_print())
}

// Reads a subject such as "[net] Bulletin 42 de W1AW: Flood". A reply's subject doesn't match.
fn parse_subject(subject: Str) -> BulletinId? {
  (heading, _) = without_list_tags(subject).cut(':')
  [keyword, number, link, station, ..] = heading.words().list() else return none
  call = station.trim_chars(punctuation)
  is_bulletin = keyword.equals_no_case_ascii("bulletin")
    and number.bytes.any(byte => byte.is_digit())
    and (link.equals_no_case_ascii("de") or link.equals_no_case_ascii("from"))
    and not call.is_empty()
  if is_bulletin { BulletinId { number, station: call } } else { none }
}

const punctuation = ascii_set(",.;")

fn without_list_tags(subject: Str) -> Str {
  var rest = subject.trim_start()
  while rest.starts_with("[") and rest.cut(']') is (_, some(after)) { rest = after.trim_start() }
  rest
}
