// Short ways for tests to write their inputs.
import ./bulletin { BulletinCopy, BulletinId }
import ./relay { Evidence, Hop, RelayPath }
import ./wording { Wording }

// Builds a path from words such as "A* B", where a star marks a used hop.
pub fn path_of(words: Str) -> RelayPath {
  RelayPath {
    hops: words.words().map(word => Hop { call: word.trim_suffix("*"), is_used: word.has('*') }),
  }
}

// A copy with no arrival, no path and no text, for a test to fill in.
pub fn bare_copy(position: Int, number: Str = "1", station: Str = "W1AW") -> BulletinCopy {
  id = BulletinId { number, station }
  BulletinCopy { position, id, arrival: none, evidence: Evidence {}, wording: Wording { text: "" } }
}

// Each part, like the result, is its header, a blank line and its body. The boundary differs from
// that of any multipart inside.
pub fn multipart(kind: Str, parts: [Str]) -> Text {
  boundary = "b{parts.sum(part => part.size + 1)}x"
  "Content-Type: multipart/{kind}; boundary={boundary}\n\n"
    + parts.map(part => "--{boundary}\n{part}\n").join("")
    + "--{boundary}--"
}

pub fn file(content_type: Str, name: Str, body: Str) -> Text {
  "Content-Type: {content_type}\nContent-Disposition: attachment; filename=\"{name}\"\n\n{body}"
}
