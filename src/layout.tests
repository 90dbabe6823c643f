import ./contents { contents_of }
import ./mailbox { audit_of_one }
import ./message { copy_of }
import ./report { lines_after, report_on, unread_in }
import ./samples {
  Place, Transfer, encoded, file, message_with, multipart, parts_with, uuencoded_file,
}
import ./wording { Wording }

test "a multipart's main part is in the body, and so is other text that's no file or resource" {
  one = "Content-Type: text/plain; name=1.txt\n\n1"
  (two, three) = ("Content-ID: <b>\n\n2", "\n3")
  picture = "Content-Type: image/png\n\nPNG"
  (part, text) = each(
    (multipart("mixed", [one, two, three]), "123-"),
    (multipart("mixed", [two, one, three]), "23-1"),
    (multipart("related", [one, two, three]), "1-23"),
    (multipart("related; start=\"<b>\"", [one, two, three]), "2-13"),
    (multipart("related", [picture, one, two]), "12-"),
  )
  found = contents_of(multipart("mixed", [file("text/plain", "a.txt", "-"), part]))
  expect found.wording.text.replace("\n", "") == text
}

test "text on both sides of a picture counts" {
  rest = multipart("mixed", ["\nOpen.", "Content-Type: image/png\n\nPNG", "\n15 beds."])
  expect copy_of(rest).wording.text == "Open.\n15 beds."
}

test "attached text counts once, and other files don't count" {
  text = "Content-Disposition: {each("attachment", "inline")}; filename=42.txt\n\nFlood."
  rest = multipart("mixed", ["\nSee below.", text, "Content-Type: image/png\n\nPNG"])
  expect copy_of(rest).wording == Wording { text: "See below.\nFlood." }
}

test "a bulletin's text is read even if it isn't labeled as plain text" {
  rest = each(
    "Content-Type: text/enriched\n\n15 beds\n",
    "Content-Type: application/octet-stream; name=42.txt\n\n15 beds\n",
    multipart("alternative", [
      "Content-Type: text/plain\n\n",
      "Content-Type: text/html\n\n15 beds",
    ]),
  )
  expect copy_of(rest).wording.text == "15 beds"
}

test "however a text is sent, it's in the copy's text just once" {
  rest = message_with(each(parts_with("15 beds")), each(Place.all))
  expect copy_of(rest).wording.text.trim_prefix("See below.\n") == "15 beds"
}

test "a body that's only HTML is compared as its source" {
  expect copy_of("Content-Type: text/html\n\n<p>15 beds\n").wording.text == "<p>15 beds"
}

test "a hop log isn't taken for the last version of the text" {
  log = "Content-Type: text/plain; name=hops.log\n\nA used"
  found = copy_of(multipart("mixed", [multipart("alternative", ["\n15 beds.", log])]))
  expect found.wording.text == "15 beds." and found.evidence.paths.size == 1
}

// What a plain body is made of.
type Passage = words | blank | block | hop_log | text_file | picture | cut_picture

fn body_of(passages: [Passage]) -> Text {
  passages
    .map(passage => match passage {
      :words => "Café open, 150 beds.\n"
      :blank => "\n"
      :block => "R:270105/1455Z @:A\n"
      :hop_log => "{uuencoded_file("hops.log", "B unused\nA used")}\n"
      :text_file => "{uuencoded_file("a.txt", "R:270105/1455Z @:C\n\nBring cots.")}\n"
      :picture => "{uuencoded_file("a.gif", "GIF89a")}\n"
      :cut_picture => uuencoded_file("b.gif", "GIF89a").trim_suffix("`\nend")
    })
    .join("")
}

test "a plain version that has only files is blank, so the HTML beside it is compared" {
  plain = encoded(body_of([:picture]), each(Transfer.all))
  found = contents_of(multipart("alternative", [plain, "Content-Type: text/html\n\n<p>15 beds"]))
  expect found.wording.text == "<p>15 beds" and found.unread == ["a.gif"]
}

// Puts a part alone, or first among other texts. Any later part that has a name is a file.
fn messages_led_by(part: Str) -> List<Text> {
  others = ["\nSee below.", file("text/plain", "notes.txt", "Noon.")]
  [
    part,
    multipart("mixed", [part, others[0], others[1]]),
    multipart("mixed", ["\n", file("text/plain", "hops.log", "A used"), part, others[1]]),
    multipart("related", [part, others[0]]),
  ]
}

test "a body is read the same way with a name as without" (
  passages: List<Passage>,
  reads_blocks: Bool,
) {
  body = body_of(passages)
  for name in ["Content-Disposition: inline; filename=b.txt", "Content-Type: text/plain; name=b"] {
    named = messages_led_by("{name}\n\n{body}")
    for at, unnamed in messages_led_by("Content-Type: text/plain\n\n{body}") {
      expect contents_of(named[at], reads_blocks) == contents_of(unnamed, reads_blocks)
    }
  }
}

fn multiparts_with(part: Str) -> List<Text> {
  others = ["Content-Type: text/html\n\n<p>15 beds", "\n15 beds"]
  messages_led_by(part)[1..] + others.map(other => multipart("alternative", [part, other]))
}

table Charset | parameter: Str {
  unnamed     | ""
  latin_1     | "; charset=iso-8859-1"
  utf_16      | "; charset=utf-16le"
}

// The report is written from the audit alone.
test "a plain body is read the same way in every transfer encoding" (
  passages: List<Passage>,
  charset: Charset,
  has_crlf: Bool,
  reads_blocks: Bool,
) {
  header = "Content-Type: text/plain{charset.parameter}\n"
  body = body_of(passages).replace("\n", if has_crlf { "\r\n" } else { "\n" })
  for transfer in Transfer.all {
    // A message's last line needs its ending, which mustn't become part of the body.
    alone = header + encoded(body, transfer) + match transfer {
      :identity => ""
      :quoted_printable => "=\n"
      :base64 | :uuencode => "\n"
    }

    expect audit_of_one(alone, reads_blocks) == audit_of_one("{header}\n{body}", reads_blocks)

    as_it_stands = multiparts_with("{header}\n{body}")
    for at, rest in multiparts_with(header + encoded(body, transfer)) {
      expect audit_of_one("{rest}\n", reads_blocks)
        == audit_of_one("{as_it_stands[at]}\n", reads_blocks)
    }
  }
}

test "a multipart with no parts is named only if it holds something" {
  header = "Content-Type: multipart/mixed; boundary=b\n\n"
  expect unread_in("{header}--b--").is_empty()
  expect unread_in("{header}15 beds\n--b--") == ["multipart/mixed"]
}

// Each part gets a mark of its own in place of the @, so that it can be found in the report.
// `label` is how the report would name it, and is empty for a kind that's never named.
table Kind      | header: Str                                 | label: Str {
  plain         | "Content-Type: text/plain"                  | ""
  html          | "Content-Type: text/html"                   | ""
  enriched      | "Content-Type: text/enriched"               | ""
  text_file     | "Content-Type: text/plain; name=@.txt"      | ""
  html_file     | "Content-Type: text/html; name=@.html"      | ""
  csv_file      | "Content-Type: text/csv; name=@.csv"        | ""
  txt_file      | "Content-Type: application/octet-stream; name=@.txt" | ""
  attached_text | "Content-Disposition: attachment"           | ""
  pdf_file      | "Content-Type: application/pdf; name=@.pdf" | "@.pdf"
  attached      | "Content-Type: audio/x-@\nContent-Disposition: attachment" | "audio/x-@"
  logo          | "Content-Type: image/x-@"                   | "image/x-@"
  wrapped       | "Content-Type: message/rfc822; name=@.eml"  | "@.eml"
  typed_log     | "Content-Type: text/x-hop-log"              | ""
  named_log     | "Content-Type: text/plain; name=hops-1.log" | ""
}

fn Kind.is_file(self) -> Bool { self is not :plain | :html | :enriched | :logo }

type Grouping = mixed | alternative | related
type Branches = List<Tree> where it.size <= 4
type Tree = leaf(Kind, Transfer) | blank(Kind, Transfer) | group(Grouping, Branches)

// `rivals` are the marks of the other versions, in each multipart/alternative that it's part of a
// version of. Each of those marks begins with one of these.
data Marked { mark: Text, kind: Kind, rivals: List<Text> }

// A part's mark is its place in the tree, such as m02z. Each body begins with an empty line, which
// makes it well formed as an attached message too.
fn written(tree: Tree, place: Str, rivals: [Text], edit leaves: List<Marked>) -> Text {
  mark = "{place}z"
  match tree {
    :leaf(kind, transfer) => {
      leaves.push(Marked { mark, kind, rivals })
      "{kind.header.replace("@", mark)}\n{encoded("\n{mark} used", transfer)}"
    }
    :blank(kind, transfer) => "{kind.header.replace("@", mark)}\n{encoded("\r\n \n", transfer)}"
    :group(grouping, branches) => {
      var inside = List<Text>()
      for at, branch in branches {
        // Only plain text and HTML can be a piece of a version. Any other part is a whole one.
        var others: List<Text> = if branch is :group(_, _) or branch is :leaf(:plain | :html, _) {
          rivals
        } else {
          []
        }

        if grouping == :alternative {
          for other in 0..branches.size {
            if other != at { others.push("{place}{other}") }
          }
        }

        inside.push(written(branch, "{place}{at}", others, edit leaves))
      }

      multipart(grouping.name, inside.map(part => part[..]))
    }
  }
}

fn expect_nothing_overlooked(tree: Tree) {
  var leaves = List<Marked>()
  rest = written(tree, "m", [], edit leaves)
  report = report_on(rest)
  expect report.ends_with("0 unreadable\n")

  text = lines_after("    | ", report)
  expect Set.of(text).size == text.size

  var unread = List<Text>()
  for leaf in leaves {
    is_compared = text.has("{leaf.mark} used")
    is_logged = report.contains("  {leaf.mark.upper_ascii()}* (")
    rivals = leaves.filter(other => {
      not other.kind.is_file() and leaf.rivals.any(start => other.mark.starts_with(start))
    })

    has_compared_rival = rivals.any(other => text.has("{other.mark} used"))
    is_version = match leaf.kind {
      :plain | :html => has_compared_rival
      // It may be a version of a version, which has to be accounted for in its turn.
      :enriched | :logo => has_compared_rival or rivals.any(other => other.kind is :plain | :html)
      else => false
    }

    expect is_logged == (leaf.kind is :typed_log | :named_log) and not (is_logged and is_compared)
    if not (is_compared or is_logged or is_version) {
      unread.push(leaf.kind.label.replace("@", leaf.mark))
    }
  }

  expect unread_in(rest) == unread
}

test "each part is blank, compared, another version, a hop log or else named" (tree: Tree) {
  expect_nothing_overlooked(tree)
}

test "neither of any two parts is overlooked, in any two levels of multipart" {
  first = each(Tree.leaf(each(Kind.all), :identity), Tree.blank(:plain, :base64))
  inner = Tree.group(each(Grouping.all), [first, :leaf(each(Kind.all), :identity)])
  outer = Tree.group(each(Grouping.all), [:leaf(:plain, :identity), inner])
  expect_nothing_overlooked(each(inner, outer))
}
