// The form in which copies' texts are compared.
part proofs/wording

// Decoding turns every byte that isn't valid in a text's charset into U+FFFD, so `text` alone can't
// tell one burst of radio noise from another. Such a text also keeps its bytes, in `as_sent`.
pub data Wording { text: Text, as_sent: List<u8> = [] }

// All of a text but its spaces, tabs, form feeds and line endings.
spec fn ink(text: [u8]) -> [u8] { text.filter(byte => not byte.is_space()) }

// `text` is what `bytes` say, when they're read in their charset.
pub fn Wording.of(text: Str, take bytes: List<u8>) -> Wording {
  // Only white space is evened out, so no other difference between two copies can be lost here.
  claim ink(result.text) == ink(text)
  claim ink(result.as_sent) == if text.contains("\u{fffd}") { ink(old bytes) } else { [] }

  // This frees the bytes before the text is copied, since a message may be huge.
  var as_sent = bytes
  as_sent = if text.contains("\u{fffd}") { normalized(as_sent) } else { [] }
  Wording { text: normalized(text).into_text() else panic("only ASCII is ever changed"), as_sent }
}

// Adds another part of the message, on a line of its own.
pub fn Wording.append(edit self, take next: Wording) {
  claim ink(@text) == ink(old @text) + ink((old next).text)
  claim ink(@as_sent) == ink(old @as_sent) + ink((old next).as_sent)

  if @text.is_empty() {
    @text = take next.text
  } else if not next.text.is_empty() {
    @text += "\n{next.text}"
  }

  if not @as_sent.is_empty() and not next.as_sent.is_empty() { @as_sent.push('\n') }
  @as_sent.extend(next.as_sent)
}

// Drops what gateways change without changing the words: the kind of line ending, spaces at the
// end of a line, and blank lines before and after the text.
fn normalized(text: [u8]) -> List<u8> {
  claim ink(result) == ink(text)

  lf_text = text.replace("\r\n", "\n")
  unix_text = lf_text.replace("\r", "\n")
  lines = unix_text.split('\n').map(line => line.trim_end())
  trimmed = lines.join("\n")

  proof replacing_keeps_ink(text, "\r\n", "\n")
  proof replacing_keeps_ink(lf_text, "\r", "\n")
  spec untrimmed = unix_text.parts('\n')

  proof joining_keeps_ink(lines, untrimmed)
  proof trimming_keeps_ink(trimmed)

  trimmed.trim_chars("\n")
}
