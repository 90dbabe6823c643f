// Why each step of `normalized` changes only white space.
part of wording

proof fn replacing_keeps_ink(text: [u8], part: [u8], by: [u8]) {
  require ink(part) == ink(by), part.size > 0
  claim ink(text.replace(part, by)) == ink(text)
  decreases text.size

  if text.find_bytes(part) is some(at) {
    rest = text[at + part.size..]
    replacing_keeps_ink(rest, part, by)
  }
}

proof fn cutting_space_keeps_ink(text: [u8], start: Int, end: Int) {
  require 0 <= start <= end <= text.size
  require every at in 0..text.size { start <= at < end or text[at].is_space() }
  claim ink(text[start..end]) == ink(text)
}

proof fn trimming_keeps_ink(text: [u8]) {
  claim ink(text.trim_chars("\n")) == ink(text)

  front = text.trim_end_chars("\n")
  cutting_space_keeps_ink(text, 0, front.size)
  cutting_space_keeps_ink(front, front.size - front.trim_start_chars("\n").size, front.size)
}

proof fn joining_keeps_ink(lines: [[u8]], others: [[u8]]) {
  require lines.size == others.size, every at, line in lines { ink(line) == ink(others[at]) }
  claim ink(lines.join("\n")) == ink(others.join("\n"))

  if lines.size > 1 {
    last = lines.size - 1
    joining_keeps_ink(lines[..last], others[..last])
  }
}
