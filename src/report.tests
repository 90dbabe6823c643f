import ./mailbox { audit_of, audit_of_one }
import ./samples { file, multipart, quoted_text }

// The report on one copy, which has `rest` after its subject.
pub fn report_on(rest: Str) -> Text {
  var report = List<u8>()
  write(audit_of_one(rest), bytes => report.extend(bytes))
  report.utf8_lossy()
}

// What follows `label` on each line that begins with it.
pub fn lines_after(label: Str, report: Str) -> List<Text> {
  report.lines().filter_map(line => line.strip_prefix(label).map(rest => copy rest))
}

pub fn unread_in(rest: Str) -> List<Text> {
  lines_after("  Not read: ", report_on(rest)).map(line => copy line.trim_suffix(" (message 1)"))
}

test "a name can't command the terminal, or forge a line of the report" {
  part = file("application/pdf", "=?utf-8?Q?a=1B[2J=0Ab=E2=80=AE.pdf?=", "%PDF")
  expect unread_in(part) == ["a\u{fffd}[2J\u{fffd}b\u{fffd}.pdf"]
}

test "no two characters print alike, or reach the terminal as a command, even beside noise" {
  noise = each("", "=FF", "\n=FF")
  codes = List.filled_by(0x100, at => at)
    + List.filled_by(0x70, at => 0x2000 + at)
    + [0x61c, 0xfeff, 0xfffd]
  var reports = Set<Text>()
  for code in codes {
    if code == '\r' { continue }  // It's a line ending, like LF.
    character = "{Char.of(u32(code)) else panic("none is a surrogate")}"
    quoted = character.bytes.map(byte => "={byte.hex(2).upper_ascii()}").join("")
    report = report_on(quoted_text("utf-8", "15{quoted}beds{noise}"))
    expect report.char_list().all(c => c is '\n' | '\t' or not c.is_unsafe_to_print())
    expect reports.add(report)
  }
}

// `sent` is in quoted-printable, and `spelled` is empty if the line isn't shown again.
table TextLine | sent: Str           | spelled: Str {
  clean        | "a=09b=C3=A9"       | ""
  bell         | "a=07"              | "a\\x07"
  reversing    | "=C3=A9=E2=80=AE\\" | "\\xC3\\xA9\\xE2\\x80\\xAE\\x5C"
  noisy        | "a=E9"              | "a\\xE9"
  noisy_bell   | "a=07=E9"           | "a\\x07\\xE9"
  stand_in     | "b=EF=BF=BD"        | ""
}

test "each line with noise or a control character is spelled out once, in order" (
  texts: List<List<TextLine>>,
) {
  sent = texts.map(lines => quoted_text("utf-8", lines.map(line => line.sent).join("\n")))
  report = report_on(multipart("mixed", sent.map(part => part[..])))
  expect lines_after("    As sent: ", report)
    == texts.flat_map(lines => lines).map(line => copy line.spelled).filter(line => line != "")
}

test "outside UTF-8, a control character's line is spelled out in UTF-8, and noise as sent" {
  (charset, sent, spelled) = each(
    ("iso-8859-1", "=E9=07", "\\xC3\\xA9\\x07"),
    ("utf-16le", "a=00=07=00", "a\\x07"),
    ("iso-8859-7", "=E1=07\n=FF", "\\xCE\\xB1\\x07 \\xE1\\x07 \\xFF"),
  )
  report = report_on(multipart("mixed", [quoted_text(charset, sent)]))
  expect lines_after("    As sent: ", report).join(" ") == spelled
}

test "the last line groups the digits of each count" {
  var mail = "From gw@net\nSubject: Lunch?\n\n".repeat(1100)
  for number in 0..1200 {
    mail += "From gw@net\nSubject: Bulletin {number % 1000} de W1AW\n\n"
  }

  expect summary(audit_of(mail))
    == "2,300 messages: 1,200 copies of 1,000 bulletins, 1,100 unreadable\n"
}
