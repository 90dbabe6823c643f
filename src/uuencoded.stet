// Finds the files that are uuencoded in a plain body.
import extra/mime { Headers }
import ./pieces { Span }

// `span` is the file's own lines, from its begin line down. They're damaged if the file is cut off.
// If that left it no other lines, its begin line is text too.
pub data File { headers: Headers, span: Span, has_lines: Bool }

// A quick test, which most bodies fail.
pub fn may_have_files(body: [u8]) -> Bool { body.contains("begin ") }

// Returns the texts above, between and below the files, and the files.
pub fn split(body: [u8]) -> (List<Span>, List<File>) {
  var texts = List<Span>(), files = List<File>(), text_start = 0, at = 0
  while at < body.size {
    start = at
    name = name_on(next_line(body, edit at)) else continue
    size = size_if_stripped(body[at..]) else size_of_lines(body[at..])
    at += size
    files.push(File {
      headers: header_for(name),
      span: Span { start, end: at },
      has_lines: size > 0,
    })

    if size > 0 {
      texts.push(Span { start: text_start, end: start })
      text_start = at
    }
  }

  texts.push(Span { start: text_start, end: body.size })
  (texts, files)
}

// Moves `at` past a line, and returns that without the white space at its end.
fn next_line(bytes: [u8], edit at: Int) -> [u8] {
  (line, below) = bytes[at..].cut('\n')
  at += line.size + if below is none { 0 } else { 1 }
  line.trim_end()
}

// Reads a line such as "begin 644 map.gif".
fn name_on(line: [u8]) -> [u8]? {
  (mode, rest) = (try line.strip_prefix("begin ")).cut(' ')
  is_mode = 3 <= mode.size <= 6 and mode.all(byte => byte is '0'..='7')
  if is_mode { (try rest).trim_start() } else { none }
}

// How much of what's below a begin line is the file's. That's down to its end line, unless it's cut
// off by a line that's neither blank nor uuencoded.
fn size_of_lines(below: [u8]) -> Int {
  var size = 0, at = 0
  while at < below.size {
    line = next_line(below, edit at)
    if line == "end" { return at }
    if line.is_empty() { continue }
    if not is_uuencoded(line) { break }
    size = at
  }

  size
}

// Older encoders write a space in place of `, and a gateway may strip those from the ends of lines.
// Words in capitals look just like such a line, so the file has to be in perfect shape otherwise:
// full lines, perhaps a shorter one, the blank one that was a space, and its end line.
fn size_if_stripped(below: [u8]) -> Int? {
  var at = 0, previous_count = full_count
  while at < below.size {
    line = next_line(below, edit at)
    if previous_count == 0 {
      return if line == "end" { at } else { none }
    }

    count = if line.is_empty() { 0 } else { byte_count(line) }
    is_data = begins_uuencoded(line) and not line.has('`') and count <= full_count
    if not (line.is_empty() or (is_data and previous_count == full_count)) { return none }
    previous_count = count
  }

  none
}

const full_count = 45

// A line's first character says how many bytes it holds, and each three take four more characters.
// Those that only pad the last three may be missing.
fn is_uuencoded(line: [u8]) -> Bool {
  begins_uuencoded(line) and line.size - 1 >= (byte_count(line) * 4).ceil_div(3)
}

// Whether it's a uuencoded line or the start of one. Up to two more characters are a checksum.
fn begins_uuencoded(line: [u8]) -> Bool {
  line is ['!'..='`', ..]
    and line.all(byte => byte is ' '..='`')
    and line.size - 1 <= byte_count(line).ceil_div(3) * 4 + 2
}

fn byte_count(line: [u8]) -> Int { (Int(line[0]) - 32).floor_mod(64) }

// The header that the file would have as an attachment. With it, extra/mime decodes the file, and
// its name is judged and shown just as an attachment's is. A header can only be made by parsing
// one.
fn header_for(name: [u8]) -> Headers {
  Headers.parse(concat([
    "Content-Type: application/octet-stream\nContent-Transfer-Encoding: x-uuencode\n",
    "Content-Disposition: attachment; filename=\"",
    name.replace("\\", "\\\\").replace("\"", "\\\""),
    "\"\n\n",
  ]))
}
