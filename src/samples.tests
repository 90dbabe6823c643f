// Short ways for tests to write their inputs.
import codec
import ./bulletin { BulletinCopy, BulletinId }
import ./relay { Evidence, Hop, RelayPath }
import ./wording { Wording }

// Builds a path from words such as "A* B", where a star marks a used hop.
pub fn path_of(words: Str) -> RelayPath {
  RelayPath {
    hops: words.words().map(word => Hop { call: word.trim_suffix("*"), is_used: word.has('*') }),
  }
}

// A copy with no arrival, no path and no text, for a test to fill in.
pub fn bare_copy(position: Int, number: Str = "1", station: Str = "W1AW") -> BulletinCopy {
  id = BulletinId { number, station }
  BulletinCopy { position, id, arrival: none, evidence: Evidence {}, wording: Wording { text: "" } }
}

// Each part, like the result, is its header, a blank line and its body. The boundary differs from
// that of any multipart inside.
pub fn multipart(kind: Str, parts: [Str]) -> Text {
  boundary = "b{parts.sum(part => part.size + 1)}x"
  "Content-Type: multipart/{kind}; boundary={boundary}\n\n"
    + parts.map(part => "--{boundary}\n{part}\n").join("")
    + "--{boundary}--"
}

pub fn file(content_type: Str, name: Str, body: Str) -> Text {
  "Content-Type: {content_type}\nContent-Disposition: attachment; filename=\"{name}\"\n\n{body}"
}

// Ways to send some text as a part. Each is the part's header, a blank line and its body.
pub fn parts_with(text: Str) -> List<Text> {
  plain = "Content-Type: text/plain\n\n{text}"
  [
    plain,
    "Content-Type: text/html\n\n{text}",
    "Content-Type: text/enriched\n\n{text}",
    "Content-Type: text/markdown\n\n{text}",
    "Content-Type: text/csv; name=beds.csv\n\n{text}",
    "Content-Type: text/html\nContent-Disposition: attachment; filename=42.html\n\n{text}",
    "Content-Type: application/octet-stream; name=42.TXT\n\n{text}",
    multipart("alternative", [
      "Content-Type: text/plain\n\n ",
      "Content-Type: text/html\n\n{text}",
    ]),
    multipart("alternative", [plain, "Content-Type: text/html\n\n<p>{text}"]),
    multipart("alternative", [plain, "Content-Type: text/enriched\n\n<bold>{text}"]),
  ]
}

pub type Place = alone | after_body | before_hop_log

pub fn message_with(part: Str, place: Place) -> Text {
  match place {
    :alone => "{part}\n"
    :after_body => multipart("mixed", ["\nSee below.", part])
    :before_hop_log => multipart("mixed", [part, "Content-Type: text/x-hop-log\n\nA used"])
  }
}

// A plain text part whose body is already in quoted-printable. It names no charset if that's empty.
pub fn quoted_text(charset: Str, body: Str) -> Text {
  parameter = if charset.is_empty() { "" } else { "; charset={charset}" }
  "Content-Type: text/plain{parameter}\nContent-Transfer-Encoding: quoted-printable\n\n{body}"
}

// All of ASCII's, and some from elsewhere.
pub const punctuation_marks: List<Text> =
  "!\"#$%&'()*+,-./:;<=>?@[\\]^_`\{|}~“”‘’„«»–—…¡¿·（）【】。".char_list().map(mark => "{mark}")

pub type Transfer = identity | base64 | quoted_printable | uuencode

// The last field of a part's header, a blank line, and `bytes` as its body.
pub fn encoded(bytes: [u8], transfer: Transfer) -> Text {
  (name, body) = match transfer {
    :identity => ("8bit", bytes.utf8_lossy())
    :base64 => ("base64", bytes.chunks(57).map(line => codec.base64(line)).join("\n"))
    :quoted_printable => ("quoted-printable", bytes.map(byte => quoted(byte)).join("=\n"))
    :uuencode => ("x-uuencode", uuencoded_file("x", bytes))
  }

  "Content-Transfer-Encoding: {name}\n\n{body}"
}

pub fn uuencoded_file(name: Str, bytes: [u8]) -> Text {
  "begin 644 {name}\n{bytes.chunks(3).map(uuencoded).join("")}`\nend"
}

fn quoted(byte: u8) -> Text { "={byte.hex(2).upper_ascii()}" }

// A line for up to three bytes.
fn uuencoded(bytes: [u8]) -> Text {
  bits = concat([bytes, [0, 0, 0]]).be32(0) else panic("it has at least one byte")
  digits = [bytes.size] + [26, 20, 14, 8].map(shift => (Int(bits) >> shift) & 63)
  digits.map(digit => if digit == 0 { "`" } else { "{Char(u8(32 + digit))}" }).join("") + "\n"
}
