// Reads the Received headers, which each system adds at the top as it passes a message on.
import zone
import extra/mime { Headers }

// Returns the time of the last delivery, or none if it has no date with a known time zone.
pub fn delivery_time(headers: Headers) -> Moment? {
  stamp = try headers.get_text("Received")

  plain = without_comments(stamp)
  (_, date) = plain.cut_last(';')
  zone.parse_email_date((try date).trim())?.moment()
}

// Replaces each comment in a header, which is in parentheses and may nest, with a space.
fn without_comments(value: Str) -> Text {
  var plain = "", depth = 0, is_escaped = false
  for c in value.chars {
    if is_escaped {
      is_escaped = false
    } else if c == '(' {
      if depth == 0 { plain.push(' ') }
      depth += 1
    } else if depth == 0 {
      plain.push_char(c)
    } else if c == ')' {
      depth -= 1
    } else {
      is_escaped = c == '\\'
    }
  }

  plain
}
