// Reads the Received headers, which each system adds at the top as it passes a message on.
import zone
import extra/mime { Headers }

// Returns the time of the last delivery, or none if it has no date with a known time zone.
pub fn delivery_time(headers: Headers) -> Moment? {
  stamp = try headers.get_text("Received")

  (plain, _) = without_comments(stamp)
  (_, date) = plain.cut_last(';')
  zone.parse_email_date((try date).trim())?.moment()
}

// Returns the stations that took the message in by radio, in order of travel. Each left a header
// such as "from W1AW by K1ABC with AX25; DATE". A station is none if its header doesn't name it.
pub fn radio_receivers(headers: Headers) -> List<Text?> {
  var receivers = List<Text?>()
  for stamp in headers.get_all("Received").reversed() {
    text = mime.decode_header_text(stamp)
    (plain, unclosed) = without_comments(text)
    if names_radio(plain) {
      receivers.push(plain.split(';').filter_map(part => clause(part.words().list(), "by")).first())
    } else if unclosed is some(rest) and (names_radio(text) or names_radio(plain + rest)) {
      receivers.push(none)  // There's no telling where the comment should have ended.
    }
  }

  receivers
}

// Whether "with AX25" or "via AX25" is anywhere in the text. An overlooked hop would leave no sign.
fn names_radio(text: Str) -> Bool {
  upper = text.upper_ascii()
  var previous = ""
  for word in upper.split_in(word_breaks) {
    if previous is "WITH" | "VIA" and word is "AX25" | "AX.25" { return true }
    if not word.is_empty() { previous = word }
  }

  false
}

const word_breaks = ascii_set_where(c => c.is_space() or ";,()\"\\".has(c))

// Returns the word after `keyword`, unless that's the start of the next clause.
fn clause(words: [Str], keyword: Str) -> Text? {
  at = try words.find_where(word => word.equals_no_case_ascii(keyword))
  value = try words.get(at + 1)
  if value.lower_ascii() is "from" | "by" | "via" | "with" | "id" | "for" { none } else { value }
}

// Replaces each comment in a header, which is in parentheses and may nest, with a space. If one is
// never closed, the text stops there, and the rest is returned beside it.
fn without_comments(value: Str) -> (Text, Text?) {
  var plain = "", open_starts = List<Size>(), is_escaped = false
  for c in value.chars {
    if is_escaped {
      is_escaped = false
    } else if c == '(' {
      plain.push(' ')
      open_starts.push(plain.size)
    } else if c == ')' and open_starts.pop() is some(start) {
      plain.truncate(start)
    } else {
      plain.push_char(c)
      is_escaped = c == '\\' and not open_starts.is_empty()
    }
  }

  unclosed_at = open_starts.first() else return (plain, none)
  (plain[..unclosed_at], plain[unclosed_at..])
}
