import ./bulletin { Reason }
import ./message { copy_of }
import ./report { unread_in }
import ./samples { Transfer, encoded, multipart }

test "a part is named exactly as it's spelled, or else by its type" {
  (header, name) = each(
    ("Content-Disposition: attachment; filename=\"ICS 213.Pdf\"", "ICS 213.Pdf"),
    ("Content-Disposition: attachment; filename=\"forms/a.pdf\"", "forms/a.pdf"),
    ("Content-Disposition: attachment; filename*=utf-8''caf%C3%A9.pdf", "café.pdf"),
    ("Content-Disposition: attachment; filename=\"\"", "application/pdf"),
    ("Content-Disposition: inline", "application/pdf"),
  )
  expect unread_in("Content-Type: Application/PDF\n{header}\n\n%PDF") == [name]
}

test "a file is named even if it's damaged, or has much white space before its contents" {
  rest = each(
    "Content-Transfer-Encoding: base64\n\n!!!!",
    "Content-Transfer-Encoding: rot13\n\nUv",
    encoded(" \n".repeat(1000) + "x", each(Transfer.all)),
  )
  expect unread_in("Content-Type: application/pdf\n{rest}") == ["application/pdf"]
}

// Puts a part alone, beside an HTML version, or after a body.
fn messages_holding(part: Str) -> List<Text> {
  html = "Content-Type: text/html\n\n<p>15 beds"
  [
    part,
    multipart("alternative", [part, html]),
    multipart("alternative", [html, part]),
    multipart("alternative", [multipart("mixed", [part, part]), html]),
    multipart("mixed", ["\nSee below.", part]),
  ]
}

const part_types: List<Text> = ["text/plain", "text/html", "text/x-hop-log", "application/pdf"]

test "a part is read the same way in every transfer encoding, blank or not" {
  header = "Content-Type: {each(part_types)}{each("", "; charset=utf-16")}\n"
  padding = each("", " ", "\r\n", " \t\r\n".repeat(300))
  body = padding + each("", "A used", "-") + padding
  place = each(0..messages_holding("").size)
  expect copy_of(messages_holding(header + encoded(body, each(Transfer.all)))[place])
    == copy_of(messages_holding("{header}\n{body}")[place])
}

test "a part with nothing to read is blank, whatever its charset or its encoding is called" {
  content_type = "Content-Type: {each(part_types)}"
  rest = each(
    "; charset=utf-8\n{encoded("\u{feff}\r\n", each(Transfer.all))}",
    "; charset=utf-16\n{encoded([0xff, 0xfe, '\r', 0, '\n', 0], :base64)}",
    "\nContent-Transfer-Encoding: {each("base64", "x-uuencode", "rot13")}\n\n \n",
  )
  place = each(0..messages_holding("").size)
  expect copy_of(messages_holding(content_type + rest)[place])
    == copy_of(messages_holding("{content_type}\n\n")[place])
}

test "a damaged plain version isn't passed over as blank" {
  damaged = "Content-Transfer-Encoding: base64\n\n{each("!!!!", "DQo*!")}"
  expect copy_of(messages_holding(damaged)[1]) fails Reason.undecodable
}
