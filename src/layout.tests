import ./contents { contents_of }
import ./mailbox { audit_of_one }
import ./message { copy_of }
import ./samples {
  Place, Transfer, encoded, file, message_with, multipart, parts_with, uuencoded_file,
}
import ./wording { Wording }

test "a multipart's main part is in the body, and so is other text that's no file or resource" {
  one = "Content-Type: text/plain; name=1.txt\n\n1"
  (two, three) = ("Content-ID: <b>\n\n2", "\n3")
  picture = "Content-Type: image/png\n\nPNG"
  (part, text) = each(
    (multipart("mixed", [one, two, three]), "123-"),
    (multipart("mixed", [two, one, three]), "23-1"),
    (multipart("related", [one, two, three]), "1-23"),
    (multipart("related; start=\"<b>\"", [one, two, three]), "2-13"),
    (multipart("related", [picture, one, two]), "12-"),
  )
  found = contents_of(multipart("mixed", [file("text/plain", "a.txt", "-"), part]))
  expect found.wording.text.replace("\n", "") == text
}

test "text on both sides of a picture counts" {
  rest = multipart("mixed", ["\nOpen.", "Content-Type: image/png\n\nPNG", "\n15 beds."])
  expect copy_of(rest).wording.text == "Open.\n15 beds."
}

test "attached text counts once, and other files don't count" {
  text = "Content-Disposition: {each("attachment", "inline")}; filename=42.txt\n\nFlood."
  rest = multipart("mixed", ["\nSee below.", text, "Content-Type: image/png\n\nPNG"])
  expect copy_of(rest).wording == Wording { text: "See below.\nFlood." }
}

test "a bulletin's text is read even if it isn't labeled as plain text" {
  rest = each(
    "Content-Type: text/enriched\n\n15 beds\n",
    "Content-Type: application/octet-stream; name=42.txt\n\n15 beds\n",
    multipart("alternative", [
      "Content-Type: text/plain\n\n",
      "Content-Type: text/html\n\n15 beds",
    ]),
  )
  expect copy_of(rest).wording.text == "15 beds"
}

test "however a text is sent, it's in the copy's text just once" {
  rest = message_with(each(parts_with("15 beds")), each(Place.all))
  expect copy_of(rest).wording.text.trim_prefix("See below.\n") == "15 beds"
}

test "a body that's only HTML is compared as its source" {
  expect copy_of("Content-Type: text/html\n\n<p>15 beds\n").wording.text == "<p>15 beds"
}

test "a hop log isn't taken for the last version of the text" {
  log = "Content-Type: text/plain; name=hops.log\n\nA used"
  found = copy_of(multipart("mixed", [multipart("alternative", ["\n15 beds.", log])]))
  expect found.wording.text == "15 beds." and found.evidence.paths.size == 1
}

// What a plain body is made of.
type Passage = words | blank | block | hop_log | text_file | picture | cut_picture

fn body_of(passages: [Passage]) -> Text {
  passages
    .map(passage => match passage {
      :words => "Café open, 150 beds.\n"
      :blank => "\n"
      :block => "R:270105/1455Z @:A\n"
      :hop_log => "{uuencoded_file("hops.log", "B unused\nA used")}\n"
      :text_file => "{uuencoded_file("a.txt", "R:270105/1455Z @:C\n\nBring cots.")}\n"
      :picture => "{uuencoded_file("a.gif", "GIF89a")}\n"
      :cut_picture => uuencoded_file("b.gif", "GIF89a").trim_suffix("`\nend")
    })
    .join("")
}

test "a plain version that has only files is blank, so the HTML beside it is compared" {
  plain = encoded(body_of([:picture]), each(Transfer.all))
  found = contents_of(multipart("alternative", [plain, "Content-Type: text/html\n\n<p>15 beds"]))
  expect found.wording.text == "<p>15 beds" and found.unread == ["a.gif"]
}

// Puts a part alone, or first among other texts. Any later part that has a name is a file.
fn messages_led_by(part: Str) -> List<Text> {
  others = ["\nSee below.", file("text/plain", "notes.txt", "Noon.")]
  [
    part,
    multipart("mixed", [part, others[0], others[1]]),
    multipart("mixed", ["\n", file("text/plain", "hops.log", "A used"), part, others[1]]),
    multipart("related", [part, others[0]]),
  ]
}

test "a body is read the same way with a name as without" (
  passages: List<Passage>,
  reads_blocks: Bool,
) {
  body = body_of(passages)
  for name in ["Content-Disposition: inline; filename=b.txt", "Content-Type: text/plain; name=b"] {
    named = messages_led_by("{name}\n\n{body}")
    for at, unnamed in messages_led_by("Content-Type: text/plain\n\n{body}") {
      expect contents_of(named[at], reads_blocks) == contents_of(unnamed, reads_blocks)
    }
  }
}

fn multiparts_with(part: Str) -> List<Text> {
  others = ["Content-Type: text/html\n\n<p>15 beds", "\n15 beds"]
  messages_led_by(part)[1..] + others.map(other => multipart("alternative", [part, other]))
}

table Charset | parameter: Str {
  unnamed     | ""
  latin_1     | "; charset=iso-8859-1"
  utf_16      | "; charset=utf-16le"
}

// The report is written from the audit alone.
test "a plain body is read the same way in every transfer encoding" (
  passages: List<Passage>,
  charset: Charset,
  has_crlf: Bool,
  reads_blocks: Bool,
) {
  header = "Content-Type: text/plain{charset.parameter}\n"
  body = body_of(passages).replace("\n", if has_crlf { "\r\n" } else { "\n" })
  for transfer in Transfer.all {
    // A message's last line needs its ending, which mustn't become part of the body.
    alone = header + encoded(body, transfer) + match transfer {
      :identity => ""
      :quoted_printable => "=\n"
      :base64 | :uuencode => "\n"
    }

    expect audit_of_one(alone, reads_blocks) == audit_of_one("{header}\n{body}", reads_blocks)

    as_it_stands = multiparts_with("{header}\n{body}")
    for at, rest in multiparts_with(header + encoded(body, transfer)) {
      expect audit_of_one("{rest}\n", reads_blocks)
        == audit_of_one("{as_it_stands[at]}\n", reads_blocks)
    }
  }
}
