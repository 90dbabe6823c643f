import ./samples { file, multipart, uuencoded_file }

// `message` is a header, a blank line and a body.
fn contents_of(message: Str, reads_blocks: Bool = false) -> Contents {
  (root, problems) = mime.parse(message, mime.Limits {})
  expect problems.is_empty()
  read(root, "W1AW", reads_blocks)
}

// What a plain body is made of.
type Passage = words | blank | block | hop_log | text_file | picture | cut_picture

fn body_of(passages: [Passage]) -> Text {
  passages
    .map(passage => match passage {
      :words => "Café open, 150 beds.\n"
      :blank => "\n"
      :block => "R:270105/1455Z @:A\n"
      :hop_log => "{uuencoded_file("hops.log", "B unused\nA used")}\n"
      :text_file => "{uuencoded_file("a.txt", "R:270105/1455Z @:C\n\nBring cots.")}\n"
      :picture => "{uuencoded_file("a.gif", "GIF89a")}\n"
      :cut_picture => uuencoded_file("b.gif", "GIF89a").trim_suffix("`\nend")
    })
    .join("")
}

// Puts a part alone, and before and after other texts.
fn places_for(part: Str) -> List<Text> {
  others = ["\nSee below.", file("text/plain", "notes.txt", "Noon.")]
  [
    part,
    multipart("mixed", [part, others[0], others[1]]),
    multipart("mixed", [others[1], others[0], part]),
    multipart("related", [part, others[0]]),
  ]
}

test "a body is read the same way with a name as without" (
  passages: List<Passage>,
  reads_blocks: Bool,
) {
  body = body_of(passages)
  for name in ["Content-Disposition: inline; filename=b.txt", "Content-Type: text/plain; name=b"] {
    named = places_for("{name}\n\n{body}")
    for at, unnamed in places_for("Content-Type: text/plain\n\n{body}") {
      expect contents_of(named[at], reads_blocks) == contents_of(unnamed, reads_blocks)
    }
  }
}
