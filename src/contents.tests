// `message` is a header, a blank line and a body.
pub fn contents_of(message: Str, reads_blocks: Bool = false) -> Contents {
  (root, problems) = mime.parse(message, mime.Limits {})
  expect problems.is_empty()
  read(root, "W1AW", reads_blocks)
}
