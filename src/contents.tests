import ./message { copy_of }
import ./samples { Place, encoded, file, message_with, multipart, parts_with, path_of, quoted_text }

// `message` is a header, a blank line and a body.
pub fn contents_of(message: Str, reads_blocks: Bool = false) -> Contents {
  (root, problems) = mime.parse(message, mime.Limits {})
  expect problems.is_empty()
  read(root, "W1AW", reads_blocks)
}

test "the text doesn't depend on how it was sent" {
  rest = each(
    "\n Café open\n\n73\n",
    "\r\n\r\n Café open \t\r\n \r\n73\r\n\r\n",
    "\n Café open\r\r73",
    "Content-Transfer-Encoding: base64\n\nIENhZsOpIG9wZW4KCjcz\n",
    "Content-Type: text/plain; charset=iso-8859-1\nContent-Transfer-Encoding: quoted-printable\n\n"
      + " Caf=E9 op=\nen\n\n73\n",
    multipart("alternative", ["\n Café open\n\n73", "Content-Type: text/html\n\n<p>Hi"]),
  )
  expect copy_of(rest).wording == Wording { text: " Café open\n\n73" }
}

// `body` is in quoted-printable.
fn wording_in(charset: Str, body: Str) -> Wording { copy_of(quoted_text(charset, body)).wording }

test "no two bytes above ASCII are taken for each other, in any charset" {
  charset = each(
    "",
    "utf-8",
    "us-ascii",
    "iso-8859-1",
    "iso-8859-7",
    "shift_jis",
    "gbk",
    "utf-16le",
    "utf-7",
    "iso-2022-jp",
    "iso-2022-kr",
    "no-such-charset",
  )
  rest = each("", " 73")
  var seen = Set<Wording>()
  for byte in 128..256 {
    seen.add(wording_in(charset, "ab={byte.hex(2).upper_ascii()}{rest}"))
  }

  expect seen.size == 128
}

test "the same noise is the same text, whatever its line endings" {
  expect wording_in("utf-8", "Caf=E9\n73") == wording_in("utf-8", "\r\nCaf=E9=20\r\n73\r\n")
}

test "noise isn't taken for the character that stands in for it" {
  expect wording_in("utf-8", "Caf=E9") != wording_in("utf-8", "Caf=EF=BF=BD")
}

test "copies differ if the noise in their attached texts does" {
  header = "Content-Type: text/plain; charset=utf-8; name=42.txt\n"
    + "Content-Transfer-Encoding: quoted-printable\n\n"
  expect copy_of(message_with("{header}=E9", :after_body)).wording
    != copy_of(message_with("{header}=E8", :after_body)).wording
}

// `body` is in quoted-printable.
fn wording_with_file(body: Str, attached: Str) -> Wording {
  named = "Content-Type: text/plain; name=42.txt\n\n{attached}"
  copy_of(multipart("mixed", [quoted_text("utf-8", body), named])).wording
}

test "a line ending after the body doesn't make a copy with an attached text differ" {
  expect wording_with_file("See below.\n", "Flood.").text == "See below.\nFlood."
}

test "blank lines around any part don't count, whether or not it's noisy" {
  body = each("See below.", " Caf=E9", "")
  paddings = ["", "\n", "\r\n\r\n"]
  (a, b, c, d) = (each(paddings), each(paddings), each(paddings), each(paddings))
  expect wording_with_file("{a}{body}{b}", "{c} Flood.{d}") == wording_with_file(body, " Flood.")
}

fn block_of(call: Str) -> Text { "R:270105/1455Z @:{call}\n\n" }

test "however a text is sent, its block is a path and no part of the text" {
  (kind, place) = (each(0..parts_with("").size), each(Place.all))
  plain = copy_of(message_with(parts_with("15 beds")[kind], place))
  rest = message_with(parts_with("{block_of("B")}15 beds")[kind], place)
  found = copy_of(rest, reads_blocks: true)
  expect found.wording == plain.wording
  expect found.evidence == Evidence { paths: plain.evidence.paths + [path_of("B*")] }
}

test "blocks come after the trace and the hop logs, in the order of the message" {
  rest = multipart("mixed", [
    file("text/plain", "a.txt", "{block_of("C")}File"),
    "\n{block_of("D")}Body",
    file("text/plain", "b.txt", "R:12 cots"),
    file("text/plain", "hops.txt", "B used"),
  ])
  found = copy_of("X-Gateway-Trace: A*\n{rest}", reads_blocks: true)
  expect found.evidence.paths == ["A*", "B*", "C*", "D*"].map(words => path_of(words))
  expect found.evidence.damage == [:routing_lines] and found.wording.text == "Body\nFile\nR:12 cots"
}

test "a part that isn't compared has no block, and a version that's only a block is compared" {
  versions = ["\n{block_of("A")}", "Content-Type: text/html\n\n{block_of("B")}15 beds"]
  form = file("application/pdf", "a.pdf", block_of("C"))
  rest = multipart("mixed", [multipart("alternative", versions.map(part => part[..])), form])
  found = copy_of(rest, reads_blocks: true)
  expect found.evidence == Evidence { paths: [path_of("A*")] }
  expect found.wording.text == "" and found.unread == ["a.pdf"]
}

test "a uuencoded file may have a block, and the text below one has none" {
  (_, uuencoded) = encoded("{block_of("B")}File", :uuencode).cut_text("\n\n")
  attached = "{uuencoded else ""}\n".replace("644 x", "644 x.txt")
  (top, paths) =
    each(("", "B* B*"), (block_of("A"), "A* B* B*"), ("R:270105/1455Z @:A\n", "A* B* B*"))
  body = "\n{top}{attached}{attached}{block_of("C")}Body\n"
  found = copy_of(each(body, multipart("mixed", [body])), reads_blocks: true)
  expect found.evidence == Evidence { paths: paths.words().map(words => path_of(words)) }
  expect found.wording.text == "{block_of("C")}Body\nFile\nFile"
}
