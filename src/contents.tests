import ./mailbox { audit_of_one }
import ./samples { Transfer, encoded, file, multipart, path_of, uuencoded_file }

// `message` is a header, a blank line and a body.
fn contents_of(message: Str, reads_blocks: Bool = false) -> Contents {
  (root, problems) = mime.parse(message, mime.Limits {})
  expect problems.is_empty()
  read(root, "W1AW", reads_blocks)
}

// What a plain body is made of.
type Passage = words | blank | block | hop_log | text_file | picture | cut_picture

fn body_of(passages: [Passage]) -> Text {
  passages
    .map(passage => match passage {
      :words => "Café open, 150 beds.\n"
      :blank => "\n"
      :block => "R:270105/1455Z @:A\n"
      :hop_log => "{uuencoded_file("hops.log", "B unused\nA used")}\n"
      :text_file => "{uuencoded_file("a.txt", "R:270105/1455Z @:C\n\nBring cots.")}\n"
      :picture => "{uuencoded_file("a.gif", "GIF89a")}\n"
      :cut_picture => uuencoded_file("b.gif", "GIF89a").trim_suffix("`\nend")
    })
    .join("")
}

// Puts a part alone, or first among other texts. Any later part that has a name is a file.
fn messages_led_by(part: Str) -> List<Text> {
  others = ["\nSee below.", file("text/plain", "notes.txt", "Noon.")]
  [
    part,
    multipart("mixed", [part, others[0], others[1]]),
    multipart("mixed", ["\n", file("text/plain", "hops.log", "A used"), part, others[1]]),
    multipart("related", [part, others[0]]),
  ]
}

test "a multipart's main part is in the body, and so is other text that's no file or resource" {
  one = "Content-Type: text/plain; name=1.txt\n\n1"
  (two, three) = ("Content-ID: <b>\n\n2", "\n3")
  picture = "Content-Type: image/png\n\nPNG"
  (part, text) = each(
    (multipart("mixed", [one, two, three]), "123-"),
    (multipart("mixed", [two, one, three]), "23-1"),
    (multipart("related", [one, two, three]), "1-23"),
    (multipart("related; start=\"<b>\"", [one, two, three]), "2-13"),
    (multipart("related", [picture, one, two]), "12-"),
  )
  found = contents_of(multipart("mixed", [file("text/plain", "a.txt", "-"), part]))
  expect found.wording.text.replace("\n", "") == text
}

test "a body is read the same way with a name as without" (
  passages: List<Passage>,
  reads_blocks: Bool,
) {
  body = body_of(passages)
  for name in ["Content-Disposition: inline; filename=b.txt", "Content-Type: text/plain; name=b"] {
    named = messages_led_by("{name}\n\n{body}")
    for at, unnamed in messages_led_by("Content-Type: text/plain\n\n{body}") {
      expect contents_of(named[at], reads_blocks) == contents_of(unnamed, reads_blocks)
    }
  }
}

fn multiparts_with(part: Str) -> List<Text> {
  others = ["Content-Type: text/html\n\n<p>15 beds", "\n15 beds"]
  messages_led_by(part)[1..] + others.map(other => multipart("alternative", [part, other]))
}

table Charset | parameter: Str {
  unnamed     | ""
  latin_1     | "; charset=iso-8859-1"
  utf_16      | "; charset=utf-16le"
}

// The report is written from the audit alone.
test "a plain body is read the same way in every transfer encoding" (
  passages: List<Passage>,
  charset: Charset,
  has_crlf: Bool,
  reads_blocks: Bool,
) {
  header = "Content-Type: text/plain{charset.parameter}\n"
  body = body_of(passages).replace("\n", if has_crlf { "\r\n" } else { "\n" })
  for transfer in Transfer.all {
    // A message's last line needs its ending, which mustn't become part of the body.
    alone = header + encoded(body, transfer) + match transfer {
      :identity => ""
      :quoted_printable => "=\n"
      :base64 | :uuencode => "\n"
    }

    expect audit_of_one(alone, reads_blocks) == audit_of_one("{header}\n{body}", reads_blocks)

    as_it_stands = multiparts_with("{header}\n{body}")
    for at, rest in multiparts_with(header + encoded(body, transfer)) {
      expect audit_of_one("{rest}\n", reads_blocks)
        == audit_of_one("{as_it_stands[at]}\n", reads_blocks)
    }
  }
}

// Both of the lines of data say "A used", and the full one goes on with spaces.
table Line      | sent: Str                            | is_uuencoded: Bool {
  picture_begin | "begin 644 map.gif"                  | false
  log_begin     | "begin 644 hops.log"                 | false
  full          | "M02!U<V5D{"(\"`@".repeat(12)}(\"`*" | true
  short         | "'02!U<V5D\"@``"                     | true
  closing       | "`"                                  | true
  noisy         | "'02!u<V5D\"@``"                     | false
  blank         | ""                                   | false
  end           | "end"                                | false
  words         | "Shelter open, 150 beds."            | false
  capitals      | "SHELTER OPEN, 150 BEDS."            | false
}

// A plain model of where each file stops, and of what's left as text.
fn expect_files_cut_off(lines: [Line], ending: Str) {
  var text = List<Line>(), evidence = Evidence {}, unread = List<Text>(), at = 0
  while at < lines.size {
    first = lines[at]
    at += 1
    if first is not :picture_begin | :log_begin {
      text.push(first)
      continue
    }

    var inside = List<Line>()
    while at < lines.size and (lines[at].is_uuencoded or lines[at] == :blank) {
      if lines[at] != :blank { inside.push(lines[at]) }
      at += 1
    }

    is_whole = lines.get(at) == :end
    size = inside.count(line => line != :closing)
    if is_whole { at += 1 } else if inside.is_empty() { text.push(first) }
    match (first, is_whole) {
      (:log_begin, true) => if size > 0 { evidence.paths.push(path_of("A* ".repeat(size))) }
      (:log_begin, false) => evidence.damage = [:hop_log]
      (_, true) => if size > 0 { unread.push("map.gif") }
      (_, false) => if not inside.is_empty() { unread.push("map.gif") }
    }
  }

  found = contents_of("\n" + lines.map(line => "{line.sent}{ending}").join(""))
  expect found.wording.text.lines().filter(line => line != "")
    == text.filter(line => line != :blank).map(line => line.sent)
  expect found.evidence == evidence and found.unread == unread
}

test "a file takes only blank and uuencoded lines, and every other line is text" (
  lines: List<Line>,
  has_crlf: Bool,
) {
  expect_files_cut_off(lines, if has_crlf { "\r\n" } else { "\n" })
}

test "that holds for any three lines below a begin line" {
  inside = [each(Line.all), each(Line.all), each(Line.all)]
  for first in [Line.picture_begin, :log_begin] {
    expect_files_cut_off([first] + inside, "\n")
    expect_files_cut_off([first] + inside + [:end, :words], "\n")
  }
}

test "words in capitals are text, though uuencoding has all their characters" {
  above = "begin 0600 UTC\n{each("", "{Line.full.sent}\n", "{Line.full.sent}\n\n")}"
  words = each("150 MEALS", "MEALS AT NOON", "73", " 73", "- OPEN")
  expect contents_of("\n{above}{words}\nend\n").wording.text.ends_with("{words}\nend")
}

test "a file is whole though its lines have checksums, or a gateway has stripped their spaces" {
  zeros = "M{"`".repeat(60)}\n"
  (name, lines) = each(
    ("a.gif", "{zeros}{Line.full.sent}\n{zeros}&1TE&````\n`\n"),
    ("a.txt", "',34@8F5D<P``\n`\n"),
  )
  checksum = each("", "A", "AB")
  sent = each(
    lines.replace("\n", "{checksum}\n"),
    lines.replace("`", " "),
    lines.replace("`", " ").lines().map(line => "{line.trim_end()}\n").join(""),
  )
  expect contents_of("\nAbove\nbegin 644 {name}\n{sent}end\nBelow\n")
    == contents_of("\nAbove\nbegin 644 {name}\n{lines}end\nBelow\n")
}

test "a begin line has a mode and a name, which is shown as it's spelled" {
  (line, unread) = each(
    ("begin 100644  forms/a b.pdf ", ["forms/a b.pdf"]),
    ("begin 644 \"a\\b\"; é.pdf", ["\"a\\b\"; é.pdf"]),
    (each("begin 64 a", "begin 689 a", "begin 644 ", " begin 644 a", "Begin 644 a"), List<Text>()),
  )
  expect contents_of("\n{line}\n{Line.short.sent}\nend\n").unread == unread
}

test "a text file that's cut off is text that can't be decoded" {
  expect contents_of(
    "\nbegin 644 a.txt\n{Line.full.sent}\n{each("", "Shelter open.\nend\n")}"
  ) fails Reason.undecodable
}

test "a plain version that has only files is blank, so the HTML beside it is compared" {
  plain = encoded(body_of([:picture]), each(Transfer.all))
  found = contents_of(multipart("alternative", [plain, "Content-Type: text/html\n\n<p>15 beds"]))
  expect found.wording.text == "<p>15 beds" and found.unread == ["a.gif"]
}
