// What a MIME part is called.
import extra/mime { Part }

// The file's name as its sender spelled it, with any folders and control characters.
pub fn spelled_name(part: Part) -> Text? {
  name_in(part, "Content-Disposition", "filename") else name_in(part, "Content-Type", "name")
}

fn name_in(part: Part, field: Str, parameter: Str) -> Text? {
  name = try part.headers.param_lossy(field, parameter)
  if name.is_blank() { none } else { name }
}
