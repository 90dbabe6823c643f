import ./bulletin { Reason }
import ./contents { contents_of }
import ./message { copy_of }
import ./relay { Evidence }
import ./report { unread_in }
import ./samples { multipart, path_of }

test "a uuencoded text file is part of its copy's text" {
  expect copy_of("\nbegin 644 42.txt\n',34@8F5D<P``\n`\nend\n").wording.text == "15 beds"
}

test "a file that's uuencoded in the body is named" {
  body = "\nSee below.\nbegin 644 ics213.pdf\n',34@8F5D<P``\n`\nend\n"
  rest = each(body, multipart("alternative", [body, "\nHi"]), multipart("related", ["\n", body]))
  expect unread_in(rest) == ["ics213.pdf"]
}

// Both of the lines of data say "A used", and the full one goes on with spaces.
table Line      | sent: Str                            | is_uuencoded: Bool {
  picture_begin | "begin 644 map.gif"                  | false
  log_begin     | "begin 644 hops.log"                 | false
  full          | "M02!U<V5D{"(\"`@".repeat(12)}(\"`*" | true
  short         | "'02!U<V5D\"@``"                     | true
  closing       | "`"                                  | true
  noisy         | "'02!u<V5D\"@``"                     | false
  blank         | ""                                   | false
  end           | "end"                                | false
  words         | "Shelter open, 150 beds."            | false
  capitals      | "SHELTER OPEN, 150 BEDS."            | false
}

// A plain model of where each file stops, and of what's left as text.
fn expect_files_cut_off(lines: [Line], ending: Str) {
  var text = List<Line>(), evidence = Evidence {}, unread = List<Text>(), at = 0
  while at < lines.size {
    first = lines[at]
    at += 1
    if first is not :picture_begin | :log_begin {
      text.push(first)
      continue
    }

    var inside = List<Line>()
    while at < lines.size and (lines[at].is_uuencoded or lines[at] == :blank) {
      if lines[at] != :blank { inside.push(lines[at]) }
      at += 1
    }

    is_whole = lines.get(at) == :end
    size = inside.count(line => line != :closing)
    if is_whole { at += 1 } else if inside.is_empty() { text.push(first) }
    match (first, is_whole) {
      (:log_begin, true) => if size > 0 { evidence.paths.push(path_of("A* ".repeat(size))) }
      (:log_begin, false) => evidence.damage = [:hop_log]
      (_, true) => if size > 0 { unread.push("map.gif") }
      (_, false) => if not inside.is_empty() { unread.push("map.gif") }
    }
  }

  found = contents_of("\n" + lines.map(line => "{line.sent}{ending}").join(""))
  expect found.wording.text.lines().filter(line => line != "")
    == text.filter(line => line != :blank).map(line => line.sent)
  expect found.evidence == evidence and found.unread == unread
}

test "a file takes only blank and uuencoded lines, and every other line is text" (
  lines: List<Line>,
  has_crlf: Bool,
) {
  expect_files_cut_off(lines, if has_crlf { "\r\n" } else { "\n" })
}

test "a file stops at the right line, whichever three are below its begin line" {
  inside = [each(Line.all), each(Line.all), each(Line.all)]
  for first in [Line.picture_begin, :log_begin] {
    expect_files_cut_off([first] + inside, "\n")
    expect_files_cut_off([first] + inside + [:end, :words], "\n")
  }
}

test "words in capitals are text, though uuencoding has all their characters" {
  above = "begin 0600 UTC\n{each("", "{Line.full.sent}\n", "{Line.full.sent}\n\n")}"
  words = each("150 MEALS", "MEALS AT NOON", "73", " 73", "- OPEN")
  expect contents_of("\n{above}{words}\nend\n").wording.text.ends_with("{words}\nend")
}

test "a file is whole though its lines have checksums, or a gateway has stripped their spaces" {
  zeros = "M{"`".repeat(60)}\n"
  (name, lines) = each(
    ("a.gif", "{zeros}{Line.full.sent}\n{zeros}&1TE&````\n`\n"),
    ("a.txt", "',34@8F5D<P``\n`\n"),
  )
  checksum = each("", "A", "AB")
  sent = each(
    lines.replace("\n", "{checksum}\n"),
    lines.replace("`", " "),
    lines.replace("`", " ").lines().map(line => "{line.trim_end()}\n").join(""),
  )
  expect contents_of("\nAbove\nbegin 644 {name}\n{sent}end\nBelow\n")
    == contents_of("\nAbove\nbegin 644 {name}\n{lines}end\nBelow\n")
}

test "a begin line has a mode and a name, which is shown as it's spelled" {
  (line, unread) = each(
    ("begin 100644  forms/a b.pdf ", ["forms/a b.pdf"]),
    ("begin 644 \"a\\b\"; é.pdf", ["\"a\\b\"; é.pdf"]),
    (each("begin 64 a", "begin 689 a", "begin 644 ", " begin 644 a", "Begin 644 a"), List<Text>()),
  )
  expect contents_of("\n{line}\n{Line.short.sent}\nend\n").unread == unread
}

test "a text file that's cut off is text that can't be decoded" {
  expect contents_of(
    "\nbegin 644 a.txt\n{Line.full.sent}\n{each("", "Shelter open.\nend\n")}"
  ) fails Reason.undecodable
}
