// The marks that may stand around a word without being part of it.
import unicode

// Symbols count too, as < and + do in ASCII. U+FFFD doesn't, since it stands for something lost.
pub fn is_mark(c: Char) -> Bool { unicode.is_punctuation_or_symbol(c) and c != '\u{fffd}' }

pub fn is_mark_or_space(c: Char) -> Bool { c == ' ' or is_mark(c) }

pub fn trim(word: Str) -> Str { unicode.trim_where(word, is_mark_or_space) }
