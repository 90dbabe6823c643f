import ./mailbox { audit_of, audit_of_one }
import ./samples { Transfer, encoded, file, multipart, quoted_text }

// The report on one copy, which has `rest` after its subject.
fn report_on(rest: Str) -> Text {
  var report = List<u8>()
  write(audit_of_one(rest), bytes => report.extend(bytes))
  report.utf8_lossy()
}

// What follows `label` on each line that begins with it.
fn lines_after(label: Str, report: Str) -> List<Text> {
  report.lines().filter_map(line => line.strip_prefix(label).map(rest => copy rest))
}

pub fn unread_in(rest: Str) -> List<Text> {
  lines_after("  Not read: ", report_on(rest)).map(line => copy line.trim_suffix(" (message 1)"))
}

// Each part gets a mark of its own in place of the @, so that it can be found in the report.
// `label` is how the report would name it, and is empty for a kind that's never named.
table Kind      | header: Str                                 | label: Str {
  plain         | "Content-Type: text/plain"                  | ""
  html          | "Content-Type: text/html"                   | ""
  enriched      | "Content-Type: text/enriched"               | ""
  text_file     | "Content-Type: text/plain; name=@.txt"      | ""
  html_file     | "Content-Type: text/html; name=@.html"      | ""
  csv_file      | "Content-Type: text/csv; name=@.csv"        | ""
  txt_file      | "Content-Type: application/octet-stream; name=@.txt" | ""
  attached_text | "Content-Disposition: attachment"           | ""
  pdf_file      | "Content-Type: application/pdf; name=@.pdf" | "@.pdf"
  attached      | "Content-Type: audio/x-@\nContent-Disposition: attachment" | "audio/x-@"
  logo          | "Content-Type: image/x-@"                   | "image/x-@"
  wrapped       | "Content-Type: message/rfc822; name=@.eml"  | "@.eml"
  typed_log     | "Content-Type: text/x-hop-log"              | ""
  named_log     | "Content-Type: text/plain; name=hops-1.log" | ""
}

fn Kind.is_file(self) -> Bool { self is not :plain | :html | :enriched | :logo }

type Grouping = mixed | alternative | related
type Branches = List<Tree> where it.size <= 4
type Tree = leaf(Kind, Transfer) | blank(Kind, Transfer) | group(Grouping, Branches)

// `rivals` are the marks of the other versions, in each multipart/alternative that it's part of a
// version of. Each of those marks begins with one of these.
data Leaf { mark: Text, kind: Kind, rivals: List<Text> }

// A part's mark is its place in the tree, such as m02z. Each body begins with an empty line, which
// makes it well formed as an attached message too.
fn written(tree: Tree, place: Str, rivals: [Text], edit leaves: List<Leaf>) -> Text {
  mark = "{place}z"
  match tree {
    :leaf(kind, transfer) => {
      leaves.push(Leaf { mark, kind, rivals })
      "{kind.header.replace("@", mark)}\n{encoded("\n{mark} used", transfer)}"
    }
    :blank(kind, transfer) => "{kind.header.replace("@", mark)}\n{encoded("\r\n \n", transfer)}"
    :group(grouping, branches) => {
      var inside = List<Text>()
      for at, branch in branches {
        // Only plain text and HTML can be a piece of a version. Any other part is a whole one.
        var others: List<Text> = if branch is :group(_, _) or branch is :leaf(:plain | :html, _) {
          rivals
        } else {
          []
        }

        if grouping == :alternative {
          for other in 0..branches.size {
            if other != at { others.push("{place}{other}") }
          }
        }

        inside.push(written(branch, "{place}{at}", others, edit leaves))
      }

      multipart(grouping.name, inside.map(part => part[..]))
    }
  }
}

fn expect_nothing_overlooked(tree: Tree) {
  var leaves = List<Leaf>()
  rest = written(tree, "m", [], edit leaves)
  report = report_on(rest)
  expect report.ends_with("0 unreadable\n")

  text = lines_after("    | ", report)
  expect Set.of(text).size == text.size

  var unread = List<Text>()
  for leaf in leaves {
    is_compared = text.has("{leaf.mark} used")
    is_logged = report.contains("  {leaf.mark.upper_ascii()}* (")
    rivals = leaves.filter(other => {
      not other.kind.is_file() and leaf.rivals.any(start => other.mark.starts_with(start))
    })

    has_compared_rival = rivals.any(other => text.has("{other.mark} used"))
    is_version = match leaf.kind {
      :plain | :html => has_compared_rival
      // It may be a version of a version, which has to be accounted for in its turn.
      :enriched | :logo => has_compared_rival or rivals.any(other => other.kind is :plain | :html)
      else => false
    }

    expect is_logged == (leaf.kind is :typed_log | :named_log) and not (is_logged and is_compared)
    if not (is_compared or is_logged or is_version) {
      unread.push(leaf.kind.label.replace("@", leaf.mark))
    }
  }

  expect unread_in(rest) == unread
}

test "each part is blank, compared, another version, a hop log or else named" (tree: Tree) {
  expect_nothing_overlooked(tree)
}

test "that holds for any two parts, in any two levels of multipart" {
  first = each(Tree.leaf(each(Kind.all), :identity), Tree.blank(:plain, :base64))
  inner = Tree.group(each(Grouping.all), [first, :leaf(each(Kind.all), :identity)])
  outer = Tree.group(each(Grouping.all), [:leaf(:plain, :identity), inner])
  expect_nothing_overlooked(each(inner, outer))
}

test "a part is named exactly as it's spelled, or else by its type" {
  (header, name) = each(
    ("Content-Disposition: attachment; filename=\"ICS 213.Pdf\"", "ICS 213.Pdf"),
    ("Content-Disposition: attachment; filename=\"forms/a.pdf\"", "forms/a.pdf"),
    ("Content-Disposition: attachment; filename*=utf-8''caf%C3%A9.pdf", "café.pdf"),
    ("Content-Disposition: attachment; filename=\"\"", "application/pdf"),
    ("Content-Disposition: inline", "application/pdf"),
  )
  expect unread_in("Content-Type: Application/PDF\n{header}\n\n%PDF") == [name]
}

test "a name can't command the terminal, or forge a line of the report" {
  part = file("application/pdf", "=?utf-8?Q?a=1B[2J=0Ab=E2=80=AE.pdf?=", "%PDF")
  expect unread_in(part) == ["a\u{fffd}[2J\u{fffd}b\u{fffd}.pdf"]
}

test "a file is named even if it's damaged, or has much white space before its contents" {
  rest = each(
    "Content-Transfer-Encoding: base64\n\n!!!!",
    "Content-Transfer-Encoding: rot13\n\nUv",
    encoded(" \n".repeat(1000) + "x", each(Transfer.all)),
  )
  expect unread_in("Content-Type: application/pdf\n{rest}") == ["application/pdf"]
}

test "a multipart with no parts is named only if it holds something" {
  header = "Content-Type: multipart/mixed; boundary=b\n\n"
  expect unread_in("{header}--b--").is_empty()
  expect unread_in("{header}15 beds\n--b--") == ["multipart/mixed"]
}

test "an attached message with a malformed header still makes its copy unreadable" {
  rest = multipart("mixed", ["\nHi", "Content-Type: message/rfc822\n\n{each("15 beds", " \n")}"])
  expect report_on(rest).ends_with("1 unreadable\n")
}

test "no two characters print alike, or reach the terminal as a command, even beside noise" {
  noise = each("", "=FF", "\n=FF")
  codes = List.filled_by(0x100, at => at)
    + List.filled_by(0x70, at => 0x2000 + at)
    + [0x61c, 0xfeff, 0xfffd]
  var reports = Set<Text>()
  for code in codes {
    if code == '\r' { continue }  // It's a line ending, like LF.
    character = "{Char.of(u32(code)) else panic("none is a surrogate")}"
    quoted = character.bytes.map(byte => "={byte.hex(2).upper_ascii()}").join("")
    report = report_on(quoted_text("utf-8", "15{quoted}beds{noise}"))
    expect report.char_list().all(c => c is '\n' | '\t' or not c.is_unsafe_to_print())
    expect reports.add(report)
  }
}

// `sent` is in quoted-printable, and `spelled` is empty if the line isn't shown again.
table TextLine | sent: Str           | spelled: Str {
  clean        | "a=09b=C3=A9"       | ""
  bell         | "a=07"              | "a\\x07"
  reversing    | "=C3=A9=E2=80=AE\\" | "\\xC3\\xA9\\xE2\\x80\\xAE\\x5C"
  noisy        | "a=E9"              | "a\\xE9"
  noisy_bell   | "a=07=E9"           | "a\\x07\\xE9"
  stand_in     | "b=EF=BF=BD"        | ""
}

test "each line with noise or a control character is spelled out once, in order" (
  texts: List<List<TextLine>>,
) {
  sent = texts.map(lines => quoted_text("utf-8", lines.map(line => line.sent).join("\n")))
  report = report_on(multipart("mixed", sent.map(part => part[..])))
  expect lines_after("    As sent: ", report)
    == texts.flat_map(lines => lines).map(line => copy line.spelled).filter(line => line != "")
}

test "in another charset, a control character's line is spelled out in UTF-8, and noise as sent" {
  (charset, sent, spelled) = each(
    ("iso-8859-1", "=E9=07", "\\xC3\\xA9\\x07"),
    ("utf-16le", "a=00=07=00", "a\\x07"),
    ("iso-8859-7", "=E1=07\n=FF", "\\xCE\\xB1\\x07 \\xE1\\x07 \\xFF"),
  )
  report = report_on(multipart("mixed", [quoted_text(charset, sent)]))
  expect lines_after("    As sent: ", report).join(" ") == spelled
}

test "the last line groups the digits of each count" {
  var mail = "From gw@net\nSubject: Lunch?\n\n".repeat(1100)
  for number in 0..1200 {
    mail += "From gw@net\nSubject: Bulletin {number % 1000} de W1AW\n\n"
  }

  expect summary(audit_of(mail))
    == "2,300 messages: 1,200 copies of 1,000 bulletins, 1,100 unreadable\n"
}
