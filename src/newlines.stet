// Line endings, which may be LF, CR LF or CR.

pub const line_endings = ascii_set("\r\n")

// Returns the first line without its ending, and all that's below it.
pub fn first_line(text: Str) -> (Str, Str) {
  (line, below) = text.cut_in(line_endings)
  (line, text[line.size..].strip_prefix("\r\n") else below else "")
}

// A CR LF counts as two.
pub fn ending_count(text: [u8]) -> Int { text.count(byte => line_endings.has(byte)) }
