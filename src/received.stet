// Reads the Received headers, which each system adds at the top as it passes a message on.
import unicode
import zone
import extra/mime { Headers }
import ./punctuation

// Returns the time of the last delivery, or none if it has no date with a known time zone.
pub fn delivery_time(headers: Headers) -> Moment? {
  stamp = try headers.get_text("Received")

  (plain, _) = without_comments(stamp)
  (_, date) = plain.cut_last(';')
  zone.parse_email_date((try date).trim())?.moment()
}

// Returns the stations that took the message in by radio, in order of travel. Each left a header
// such as "from W1AW by K1ABC with AX25; DATE". A station is none if its header doesn't name it,
// or if there's no telling whether it's one of them.
pub fn radio_receivers(headers: Headers) -> List<Text?> {
  var receivers = List<Text?>()
  for stamp in headers.get_all("Received").reversed() {
    text = mime.decode_header_text(stamp).upper_ascii()
    if not has_radio_name(text) { continue }

    (plain, unclosed) = without_comments(text, keeps_radio_name: true)
    match radio_in(plain) {
      :named => receivers.push(receiver_in(text))
      :unclear => receivers.push(none)
      :absent => if unclosed is some(rest)
          and (radio_in(text) != :absent or radio_in(plain + rest) != :absent) {
        receivers.push(none)  // There's no telling where the comment should have ended.
      }
    }
  }

  receivers
}

fn receiver_in(stamp: Str) -> Text? {
  (plain, _) = without_comments(stamp)
  plain.split(';').filter_map(part => clause(part.words().list(), "by")).first()
}

const radio_names: List<Text> = ["AX25", "AX.25"]

fn has_radio_name(text: Str) -> Bool { radio_names.any(name => text.contains(name)) }

// It's unclear if more than punctuation is joined to its name, as in AX25/1200.
type Radio = absent | named | unclear

// Looks for "WITH AX25" or "VIA AX25" anywhere in the text. An overlooked hop would leave no sign.
fn radio_in(text: Str) -> Radio {
  var radio = Radio.absent, follows_keyword = false
  for marked in text.split_in(word_breaks) {
    word = punctuation.trim(marked)
    if word.is_empty() { continue }

    // Marks may take the place of the space, as in "VIA[AX25]".
    (start, rest) = unicode.split_prefix_where(word, c => not punctuation.is_mark(c))
    is_keyword = start is "WITH" | "VIA"
    value = if is_keyword { punctuation.trim(rest) } else if follows_keyword { word } else { "" }
    if radio_names.any(name => value == name) {
      radio = :named
    } else if has_radio_name(value) {
      return :unclear
    }

    follows_keyword = is_keyword and rest.is_empty()
  }

  radio
}

const word_breaks = ascii_set_where(c => c.is_space() or ";,()\"\\".has(c))

// Returns the word after `keyword`, unless that's the start of the next clause.
fn clause(words: [Str], keyword: Str) -> Text? {
  at = try words.find_where(word => word.equals_no_case_ascii(keyword))
  value = try words.get(at + 1)
  if value.lower_ascii() is "from" | "by" | "via" | "with" | "id" | "for" { none } else { value }
}

// Replaces each comment in a header, which is in parentheses and may nest, with a space. If one is
// never closed, the text stops there, and the rest is returned beside it. With `keeps_radio_name`,
// the parentheses in "WITH (AX25)" are only punctuation.
fn without_comments(value: Str, keeps_radio_name: Bool = false) -> (Text, Text?) {
  var plain = "", open_starts = List<Size>(), is_escaped = false
  for c in value.chars {
    if is_escaped {
      is_escaped = false
    } else if c == '(' {
      plain.push(' ')
      open_starts.push(plain.size)
    } else if c == ')' and open_starts.pop() is some(start) {
      is_kept = keeps_radio_name and open_starts.is_empty() and is_radio_word(plain[start..])
      if is_kept { plain.push(' ') } else { plain.truncate(start) }
    } else {
      plain.push_char(c)
      is_escaped = c == '\\' and not open_starts.is_empty()
    }
  }

  unclosed_at = open_starts.first() else return (plain, none)
  (plain[..unclosed_at], plain[unclosed_at..])
}

fn is_radio_word(comment: Str) -> Bool {
  word = punctuation.trim(comment)
  not word.has(' ') and radio_names.any(name => word.starts_with(name))
}
