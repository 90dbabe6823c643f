// Reads the Received headers, which each system adds at the top as it passes a message on.
import unicode
import zone
import extra/mime { Headers }
import ./comments { Stretch }
import ./punctuation

// Returns the time of the last delivery, or none if it has no date with a known time zone.
pub fn delivery_time(headers: Headers) -> Moment? {
  value = try headers.get_text("Received")
  plain = comments.plain_text(comments.split(value))
  (_, date) = plain.cut_last(';')
  zone.parse_email_date((try date).trim())?.moment()
}

// Returns the stations that took the message in by radio, in order of travel. Each left a header
// such as "from W1AW by K1ABC with AX25; DATE". A station is none if its header doesn't name it,
// or if there's no telling whether it's one of them.
pub fn radio_receivers(headers: Headers) -> List<Text?> {
  var receivers = List<Text?>()
  for sent in headers.get_all("Received").reversed() {
    value = mime.decode_header_text(sent).upper_ascii()
    if radio_name_in(value) == :absent { continue }  // This saves taking most headers apart.

    stretches = comments.split(value)
    match medium_of(value, stretches) {
      :radio => receivers.push(receiver_in(stretches))
      :unclear => receivers.push(none)
      :other => {}
    }
  }

  receivers
}

// How a header says that the message came.
type Medium = radio | unclear | other

// `stretches` are those of `value`.
fn medium_of(value: Str, stretches: [Stretch]) -> Medium {
  clauses = clauses_of(stretches)
  stated = medium_in(clauses)
  if stated != :other { return stated }
  some(:unclosed(comment)) = stretches.last() else return :other

  // There's no telling where that comment should have ended, so neither reading may name the radio.
  // The first keeps every comment, since a parenthesis may have closed the wrong one, as in
  // "(A (BY B WITH AX25)". The second drops the closed ones, as in "(A BY B WITH (2M) AX25".
  readings: [Str] = [value, clauses + comments.own_words(comment)]
  if readings.any(reading => medium_in(reading) != :other) { :unclear } else { :other }
}

// The header without its comments. But the parentheses in "WITH (AX25)" are only punctuation.
fn clauses_of(stretches: [Stretch]) -> Text {
  var clauses = ""
  for stretch in stretches {
    match stretch {
      :plain(words) => clauses.add(words)
      :comment(comment) => if radio_word_in(comment) is some(word) {
        clauses.add(" {word} ")
      } else {
        clauses.push(' ')
      }
      :unclosed(_) => clauses.push(' ')
    }
  }

  clauses
}

// The comment's own words, if they're just one that begins with the radio's name.
fn radio_word_in(comment: Str) -> Text? {
  if radio_name_in(comment) == :absent { return none }  // This saves copying most comments.
  words = comments.own_words(comment)
  word = punctuation.trim(words)
  if not word.has(' ') and radio_name_in(word) is :alone | :at_start { words } else { none }
}

// Looks for "WITH AX25" or "VIA AX25" anywhere in the text. An overlooked hop would leave no sign.
fn medium_in(text: Str) -> Medium {
  var medium = Medium.other, follows_keyword = false
  for marked in text.split_in(word_breaks) {
    if marked.is_empty() { continue }  // This saves trimming at each space of a run.
    word = punctuation.trim(marked)
    if word.is_empty() { continue }

    // Marks may take the place of the space, as in "VIA[AX25]".
    (start, rest) = unicode.split_prefix_where(word, c => not punctuation.is_mark(c))
    is_keyword = start is "WITH" | "VIA"
    if is_keyword or follows_keyword {
      match radio_name_in(if is_keyword { punctuation.trim(rest) } else { word }) {
        :alone => medium = :radio
        :at_start | :further_in => return :unclear
        :absent => {}
      }
    }

    follows_keyword = is_keyword and rest.is_empty()
  }

  medium
}

const word_breaks = ascii_set_where(c => c.is_space() or ";,()\"\\".has(c))

// Where a text has the radio's name, as AX25, AX25/1200 and KISS/AX25 do.
type Mention = alone | at_start | further_in | absent

fn radio_name_in(text: Str) -> Mention {
  if not radio_names.any(name => text.contains(name)) { return :absent }
  if radio_names.any(name => text == name) { return :alone }
  if radio_names.any(name => text.starts_with(name)) { :at_start } else { :further_in }
}

const radio_names: List<Text> = ["AX25", "AX.25"]

// No comment counts here, not even one that names the radio.
fn receiver_in(stretches: [Stretch]) -> Text? {
  plain = comments.plain_text(stretches)
  plain.split(';').filter_map(section => word_after_by(section.words().list())).first()
}

// It's none if the next clause starts there.
fn word_after_by(words: [Str]) -> Text? {
  at = try words.find("BY")
  word = try words.get(at + 1)
  if word is "FROM" | "BY" | "VIA" | "WITH" | "ID" | "FOR" { none } else { word }
}
