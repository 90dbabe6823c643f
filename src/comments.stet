// Finds the comments in a header's value. They're in parentheses, and may nest. Inside one, a
// backslash escapes the next character.

// A comment is what's between its parentheses. One that's never closed runs to the value's end.
pub type Stretch = plain(Str) | comment(Str) | unclosed(Str)

pub fn split(value: Str) -> List<Stretch> {
  var stretches = List<Stretch>(), rest = value
  while rest.cut('(') is (before, some(opened)) {
    stretches.push(:plain(before))
    end = closing_at(opened) else {
      stretches.push(:unclosed(opened))
      return stretches
    }

    stretches.push(:comment(opened[..end]))
    rest = opened[end + 1..]
  }

  stretches.push(:plain(rest))
  stretches
}

// `opened` follows an opening parenthesis.
fn closing_at(opened: Str) -> Int? {
  var depth = 0, is_escaped = false
  for at, byte in opened.bytes {
    if is_escaped {
      is_escaped = false
    } else if byte == ')' {
      if depth == 0 { return at }
      depth -= 1
    } else if byte == '(' {
      depth += 1
    } else {
      is_escaped = byte == '\\'
    }
  }

  none
}

// The value with a space in place of each comment.
pub fn plain_text(stretches: [Stretch]) -> Text {
  var text = ""
  for stretch in stretches {
    if stretch is :plain(words) { text.add(words) } else { text.push(' ') }
  }

  text
}

// A comment with a space in place of each one that's closed inside it, and without the characters
// that it escapes.
pub fn own_words(comment: Str) -> Text {
  var words = "", inner_starts = List<Size>(), is_escaped = false
  for c in comment.chars {
    if is_escaped {
      is_escaped = false
    } else if c == '(' {
      words.push(' ')
      inner_starts.push(words.size)
    } else if c == ')' and inner_starts.pop() is some(start) {
      words.truncate(start)
    } else {
      words.push_char(c)
      is_escaped = c == '\\'
    }
  }

  words
}
