// Lets extra/mime read bytes that were cut out of a decoded body, as if they were a part.
import extra/mime { Headers, Part }

pub data Span { start: Int, end: Int }

// The pieces of one body share its bytes, since it may be huge.
pub data Piece { headers: Headers, decoded: Frozen<List<u8>>, span: Span }

pub fn Piece.part(self) -> Part { part_of(@headers, @decoded[@span.start..@span.end]) }

fn part_of(take headers: Headers, body: [u8]) -> Part {
  Part { headers, body, start: 0, body_start: 0, end: body.size, is_multipart: false, parts: [] }
}

// A header with the part's type and charset, and no transfer encoding. With its own, extra/mime
// would decode the bytes a second time. It has no way to drop a field, or to make a header other
// than by parsing one.
pub fn header_once_decoded(part: Part) -> Headers {
  content_type = part.headers.get("Content-Type") else []
  Headers.parse(concat(["Content-Type: ", content_type, "\n\n"]))
}

// What the part would say if its decoded body were `bytes`.
pub fn text_of(part: Part, bytes: [u8]) -> Text {
  part_of(header_once_decoded(part), bytes).text_lossy()
}
