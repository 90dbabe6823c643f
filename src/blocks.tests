import ./samples { Transfer, encoded }

// Returns the block, the wording without it, and the wording as it is without --bbs.
fn taken_off(charset: Str, bytes: [u8], transfer: Transfer = :base64) -> (Block, Wording, Wording) {
  parameter = if charset.is_empty() { "" } else { "; charset={charset}" }
  message = "Content-Type: text/plain{parameter}\n{encoded(bytes, transfer)}"
  (part, _) = mime.parse(message, mime.Limits {})
  (block, wording) = take_off(part, bytes)
  (block, wording, Wording.of(part.text_lossy(), bytes))
}

type Width = narrow | little | big

// Some of these pieces are noise in one charset, and a letter or a change of state in another.
table Piece   | narrow: [u8]       | wide: u16 {
  letter      | "a"                | 0x61
  space       | " "                | 0x20
  accent      | [0xc3, 0xa9]       | 0xe9
  noise       | [0xe9]             | 0xd800
  other_noise | [0x82]             | 0xdc00
  stand_in    | [0xef, 0xbf, 0xbd] | 0xfffd
  mark        | [0xef, 0xbb, 0xbf] | 0xfeff
  shift       | [0x0e]             | 0x0a0d
  roman       | [0x1b, '(', 'J']   | 0x0a00
  backslash   | "\\"               | 0x5c
}

table Charset   | label: Str    | width: Width | mark: [u8] {
  unnamed       | ""            | :narrow      | []
  unknown       | "no-such"     | :narrow      | []
  ascii         | "us-ascii"    | :narrow      | []
  utf_8         | "utf-8"       | :narrow      | []
  marked_utf_8  | "iso-8859-1"  | :narrow      | [0xef, 0xbb, 0xbf]
  greek         | "iso-8859-7"  | :narrow      | []
  shift_jis     | "shift_jis"   | :narrow      | []
  gb18030       | "gb18030"     | :narrow      | []
  japanese      | "iso-2022-jp" | :narrow      | []
  utf_7         | "utf-7"       | :narrow      | []
  little        | "utf-16le"    | :little      | []
  big           | "utf-16"      | :big         | []
  marked_little | ""            | :little      | [0xff, 0xfe]
  marked_big    | "utf-8"       | :big         | [0xfe, 0xff]
}

fn Charset.unit(self, code: u16) -> List<u8> {
  if @width == :little { code.le_bytes() } else { code.be_bytes() }
}

fn Charset.spelling(self, ascii: Str) -> List<u8> {
  if @width == :narrow { ascii.bytes } else { ascii.bytes.flat_map(byte => @unit(byte)) }
}

fn Charset.line(self, pieces: [Piece]) -> List<u8> {
  pieces.flat_map(piece => if @width == :narrow { copy piece.narrow } else { @unit(piece.wide) })
}

table Ending | text: Str {
  lf         | "\n"
  crlf       | "\r\n"
  cr         | "\r"
}

// Two texts then differ with their blocks exactly when they differ without them.
fn expect_no_trace(charset: Charset, ending: Ending, remarks: [List<Piece>], lines: [List<Piece>]) {
  line_end = charset.spelling(ending.text)
  start = charset.spelling("R:270105/1455Z @:A ")
  block = remarks.flat_map(remark => start + charset.line(remark) + line_end)
  body = lines.map(line => charset.line(line)).join(line_end)
  (found, wording, _) = taken_off(charset.label, concat([charset.mark, block, line_end, body]))
  expect found is :readable(parsed) and parsed.size == remarks.size
  expect wording == taken_off(charset.label, concat([charset.mark, body])).2
}

type Remarks = List<List<Piece>> where it.size > 0

test "a part with a readable block has the text that it would have had without it" (
  charset: Charset,
  ending: Ending,
  remarks: Remarks,
  lines: List<List<Piece>>,
) {
  expect_no_trace(charset, ending, remarks, lines)
}

test "no piece of a block's remark changes any piece of the text, in any charset" {
  lines: List<List<Piece>> = each([], [[each(Piece.all)], [:letter]])
  expect_no_trace(each(Charset.all), each(Ending.all), [[each(Piece.all)]], lines)
}

test "noise in a remark doesn't turn a UTF-8 text into Windows-1252" {
  bytes = concat(["\n \nR:270105/1455Z @:A Montr", [0xe9], "al\n \n\nCafé\n"])
  transfer = each(Transfer.base64, :quoted_printable, :uuencode)
  expect taken_off("", bytes, transfer).1 == Wording { text: "Café" }
}

test "a part with a damaged block or none keeps all its text" {
  (top, expected) =
    each(("R:270105/1455Z @:A\nb", Block.damaged), ("b\nR:270105/1455Z @:A", :absent))
  (block, wording, whole) = taken_off("utf-8", concat([top, [0xe9], "\n\nc"]))
  expect block == expected and wording == whole
}

test "line endings that UTF-7 spells in base64 close a block, and hide no text" {
  (block, wording, _) = taken_off("utf-7", "R:270105/1455Z @:A+AAoACg-15 beds{each("", "\n\n")}")
  expect block is :readable([_]) and wording == Wording { text: "15 beds" }
}

test "a block is damaged if a shift in a remark swallows the lines below it" {
  below = each("\n\n15 beds", "\n\n15 beds\u{1b}(B\n\n73", "\nR:270105/1400Z @:B\u{1b}(B\n\n73")
  (block, wording, whole) = taken_off("iso-2022-jp", "R:270105/1455Z @:A \u{1b}$B0!{below}")
  expect block == :damaged and wording == whole
}
