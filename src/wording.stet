// The form in which copies' texts are compared.

// Decoding turns every byte that isn't valid in a text's charset into U+FFFD, so `text` alone can't
// tell one burst of radio noise from another. Such a text also keeps its bytes, in `as_sent`.
pub data Wording { text: Text, as_sent: List<u8> = [] }

// `text` is what `bytes` say, when they're read in their charset.
pub fn Wording.of(text: Str, bytes: [u8]) -> Wording {
  Wording {
    text: normalized(text).into_text() else panic("only ASCII is ever changed"),
    as_sent: if text.contains("\u{fffd}") { normalized(bytes) } else { [] },
  }
}

// Drops what gateways change without changing the words: the kind of line ending, spaces at the
// end of a line, and blank lines before and after the text.
fn normalized(text: [u8]) -> List<u8> {
  unix_text = text.replace("\r\n", "\n").replace("\r", "\n")
  trimmed = unix_text.split('\n').map(line => line.trim_end()).join("\n")
  trimmed.trim_chars("\n")
}
