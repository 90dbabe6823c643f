// What a MIME part is called, and whether there's anything in it.
import extra/mime { Part }

// The file's name as its sender spelled it, with any folders and control characters.
pub fn spelled_name(part: Part) -> Text? {
  name_in(part, "Content-Disposition", "filename") else name_in(part, "Content-Type", "name")
}

// How the report names a part that it doesn't read.
pub fn label(part: Part) -> Text { spelled_name(part) else part.headers.content_type() }

fn name_in(part: Part, field: Str, parameter: Str) -> Text? {
  name = try part.headers.param_lossy(field, parameter)
  if name.is_blank() { none } else { name }
}

pub fn is_file(part: Part) -> Bool { spelled_name(part) is not none or is_attachment(part) }

pub fn is_attachment(part: Part) -> Bool {
  disposition = part.headers.get("Content-Disposition") else return false
  disposition.cut(';').0.lower_ascii().contains("attachment")
}

// Many gateways label every file application/octet-stream, and a uuencoded one has only its name.
pub fn is_text(part: Part) -> Bool {
  part.headers.content_type().starts_with("text/")
    or (part.headers.file_name() else "").lower_ascii().ends_with(".txt")
}

// Undoes the transfer encoding, or returns none if that's damaged or unknown. A body that's blank
// as it stands has nothing to undo.
pub fn decoded(part: Part) -> List<u8>? {
  if part.body.trim().is_empty() { return List<u8>() }
  part.decoded_body_strict() catch _ { return none }
}

// Whether it's only white space. A damaged part isn't blank, since it might have held anything.
pub fn is_blank(part: Part) -> Bool {
  if part.body.trim().is_empty() { return true }
  if part.is_multipart { return not part.body.trim().has('\n') }  // It has just its last boundary.

  // This saves decoding all of a large file.
  if part.body.size > opening_bytes {
    (lines, _) = part.body[..opening_bytes].cut_last('\n')
    if ink_size(Part { ..part, body: lines, parts: [] }) > max_cut_debris { return false }
  }

  ink_size(part) == 0 and decoded(part) is not none
}

const opening_bytes = 512

// Cutting an escape or a character in two leaves fewer bytes than this.
const max_cut_debris = 16

// The size without the white space around it, as bytes or in its charset, whichever is less.
fn ink_size(part: Part) -> Size {
  min(part.decoded_body_lossy().trim().size, part.text_lossy().trim().size)
}
