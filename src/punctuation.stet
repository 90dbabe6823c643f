// The marks that may stand around a word without being part of it.
import unicode

// Symbols count too, as < and + do in ASCII. U+FFFD doesn't, since it stands for something lost.
pub fn is_mark(c: Char) -> Bool {
  // This saves most searches of a table.
  if c is 'A'..='Z' | 'a'..='z' | '0'..='9' { return false }
  unicode.is_punctuation_or_symbol(c) and c != '\u{fffd}'
}

pub fn is_mark_or_space(c: Char) -> Bool { c == ' ' or is_mark(c) }

pub fn trim(word: Str) -> Str { unicode.trim_where(word, is_mark_or_space) }

// Trims the characters that `is_dropped`, but keeps a bracket whose partner is inside, as in 42[a].
pub fn trim_unpaired(word: Str, is_dropped: fn(Char) -> Bool) -> Str {
  (before, rest) = unicode.split_prefix_where(word, is_dropped)
  (inside, after) = unicode.split_suffix_where(rest, is_dropped)
  var unclosed = List<Char>(), unopened = Deque<Char>()
  for c in inside.chars {
    if is_opening(c) {
      unclosed.push(c)
    } else if is_pair(unclosed.last(), c) {
      _ = unclosed.pop()
    } else if is_closing(c) {
      unopened.push_back(c)
    }
  }

  var start = before.size, end = before.size + inside.size
  for (at, c) in reverse unicode.char_indices(before).list() {
    if not is_pair(c, unopened.first()) { continue }
    _ = unopened.pop_front()
    start = at
  }

  for (at, c) in unicode.char_indices(after) {
    if not is_pair(unclosed.last(), c) { continue }
    _ = unclosed.pop()
    end = before.size + inside.size + at + c.utf8_size()
  }

  word[start..end]
}

fn is_opening(c: Char) -> Bool { c == '<' or unicode.category(c) == :open_punctuation }

fn is_closing(c: Char) -> Bool { c == '>' or unicode.category(c) == :close_punctuation }

// Unicode puts a closing bracket one or two places after its opening one.
fn is_pair(opening: Char?, closing: Char?) -> Bool {
  (some(left), some(right)) = (opening, closing) else return false
  is_opening(left) and is_closing(right) and 1 <= Int(right) - Int(left) <= 2
}
