// Which parts make up a copy's text, and how texts are compared and shown.
import server/scenarios { run_command }
import ../main { expect_report, mail, mails, shelter, trace_header, with_mailbox }
import ../samples { file, multipart }

// A body whose plain version has `plain` after its Content-Type.
fn beside_html(plain: Str, html: Str) -> Text {
  trace_header + multipart("alternative", [
    "Content-Type: text/plain\n{plain}",
    "Content-Type: text/html\n\n{html}",
  ])
}

test "HTML is compared if the plain version is an encoded blank" with scenarios {
  contents = mail(
    beside_html("Content-Transfer-Encoding: base64\n\nDQo=", "<p>150 beds</p>"),
    at: "14:05",
  )
    + mail(
      beside_html("Content-Transfer-Encoding: quoted-printable\n\n=20", "<p>15 beds</p>"),
      at: "14:06",
    )
    + mail(beside_html("\n", "<p>150 beds</p>"), at: "14:07")
  report = """
    Bulletin 42 from W1AW: 3 copies
      Earliest arrival: 2027-01-05T14:05:00Z (message 1)
      Paths:
        confirmed    K1ABC*,N2XYZ* (messages 1, 2, 3)
      Text (messages 1, 3):
        | <p>150 beds</p>
      Differing text (message 2):
        | <p>15 beds</p>

    3 messages: 3 copies of 1 bulletin, 0 unreadable
    """
  expect_report(contents, report)
}

test "a file among a body's versions is compared after the body" with scenarios {
  supplies = "Content-Type: text/plain; name=supplies.txt\n\nBring cots."
  inline = "Content-Type: text/plain\nContent-Disposition: inline; filename=supplies.txt\n\n"
  rests = [
    (150, supplies),
    (15, supplies),
    (150, "{inline}Bring cots."),
    (150, "Content-Type: text/csv; name=supplies.csv\n\ncots,40"),
  ].map(((count, part)) => {
    multipart("alternative", ["Content-Type: text/plain\n\nShelter open, {count} beds.", part])
  })

  report = """
    Bulletin 42 from W1AW: 4 copies
      Earliest arrival: 2027-01-05T15:00:00Z (message 1)
      No path: messages 1, 2, 3, 4
      Text (messages 1, 3):
        | Shelter open, 150 beds.
        | Bring cots.
      Differing text (message 2):
        | Shelter open, 15 beds.
        | Bring cots.
      Differing text (message 4):
        | Shelter open, 150 beds.
        | cots,40

    4 messages: 4 copies of 1 bulletin, 0 unreadable
    """
  expect_report(mails(rests), report)
}

test "parts that aren't read are named at the end of the record" with scenarios {
  form = file("application/pdf", "ics213.pdf", "%PDF 150 beds")
  other_form = file("application/pdf", "ics213.pdf", "%PDF 15 beds")
  blank_form = file("application/pdf", "blank.pdf", "")
  logo = "Content-Type: image/png\n\nPNG"
  wrapped = "Content-Type: message/rfc822\n\nSubject: Bulletin 42 de W1AW\n"
    + "X-Gateway-Trace: K1ABC,N2XYZ*\n\nShelter shut."
  contents = mail(trace_header + multipart("mixed", [shelter, form]), at: "14:05")
    + mail(
      trace_header + multipart("mixed", [shelter, "{logo} one", other_form, "{logo} two"]),
      at: "14:06",
    )
    + mail(trace_header + multipart("mixed", [shelter, blank_form]), at: "14:07")
    + mail(multipart("mixed", ["Content-Type: text/plain\n", wrapped]), at: "14:08")
  report = """
    Bulletin 42 from W1AW: 4 copies
      Earliest arrival: 2027-01-05T14:05:00Z (message 1)
      Paths:
        confirmed    K1ABC*,N2XYZ* (messages 1, 2, 3)
      No path: message 4
      Text (messages 1, 2, 3):
        | Shelter open.
      Differing text (message 4): empty
      Not read: ics213.pdf (messages 1, 2)
      Not read: image/png (message 2)
      Not read: message/rfc822 (message 4)

    4 messages: 4 copies of 1 bulletin, 0 unreadable
    """
  expect_report(contents, report)
}

test "a UTF-16 body is the same text in quoted-printable as in base64" with scenarios {
  rests = ["quoted-printable\n\nO=00K=00=", "base64\n\nTwBLAA=="].map(
    rest => "Content-Type: text/plain; charset=utf-16le\nContent-Transfer-Encoding: {rest}"
  )
  with_mailbox(mails(rests).replace("\n", each("\n", "\r\n")), () => {
    expect run_command("net.mbox").stdout.contains("  Text (messages 1, 2):\n    | OK\n\n")
  })
}

test "copies that differ only in an invalid byte are told apart" with scenarios {
  header = "Content-Type: text/plain; charset=utf-8\nContent-Transfer-Encoding: quoted-printable"
  contents = ["=E9", "=E8", "=E9"]
    .map(noise => mail("{header}\n\nCaf{noise} =1B\\\n73", "Bulletin 1 de W1AW"))
    .join("")
  report = """
    Bulletin 1 from W1AW: 3 copies
      Earliest arrival: 2027-01-05T15:00:00Z (message 1)
      No path: messages 1, 2, 3
      Text (messages 1, 3):
        | Caf\u{fffd} \u{fffd}\\
        | 73
        As sent: Caf\\xE9 \\x1B\\x5C
      Differing text (message 2):
        | Caf\u{fffd} \u{fffd}\\
        | 73
        As sent: Caf\\xE8 \\x1B\\x5C

    3 messages: 3 copies of 1 bulletin, 0 unreadable
    """
  expect_report(contents, report)
}

test "copies that differ only in a control character are printed differently" with scenarios {
  contents = mail("{trace_header}\nShelter open.\n15\u{7} beds", at: "14:05")
    + mail("{trace_header}\nShelter open.\n15\u{1a} beds", at: "14:06")
  report = """
    Bulletin 42 from W1AW: 2 copies
      Earliest arrival: 2027-01-05T14:05:00Z (message 1)
      Paths:
        confirmed    K1ABC*,N2XYZ* (messages 1, 2)
      No text has more copies than every other.
      Differing text (message 1):
        | Shelter open.
        | 15\u{fffd} beds
        As sent: 15\\x07 beds
      Differing text (message 2):
        | Shelter open.
        | 15\u{fffd} beds
        As sent: 15\\x1A beds

    2 messages: 2 copies of 1 bulletin, 0 unreadable
    """
  expect_report(contents, report)
}

test "mail can't command the terminal, or forge a line of the report" with scenarios {
  contents = mail("\n\u{1b}[2J\tok", "Bulletin 1 de W1AW") + mail("", "=?utf-8?Q?a=0Ab?=")
  with_mailbox(contents, () => {
    report = run_command("net.mbox").stdout
    expect report.contains("    | \u{fffd}[2J\tok\n") and report.contains("\"a\u{fffd}b\"")
  })
}

test "one version of the body comes first in the text, wherever the message has it" with scenarios {
  supplies = file("text/plain", "supplies.txt", "Bring cots.")
  page = multipart("related", [
    "Content-Type: text/html\n\n<p>Shelter open.</p>",
    "Content-Type: image/png; name=logo.png\nContent-ID: <logo>\n\nPNG",
  ])
  resource = "Content-Type: text/plain\n\nBring cots."
  pdf = "Content-Type: application/pdf\n\n%PDF"
  contents = mails([
    multipart("mixed", [supplies, shelter]),
    multipart("mixed", [multipart("alternative", [shelter, page]), supplies]),
    multipart("related; start=\"<main>\"", [resource, "Content-ID: <main>\n{shelter}"]),
    multipart("alternative", [shelter, pdf]),
    multipart("alternative", [pdf, supplies]),
  ])
  report = """
    Bulletin 42 from W1AW: 5 copies
      Earliest arrival: 2027-01-05T15:00:00Z (message 1)
      No path: messages 1, 2, 3, 4, 5
      Text (messages 1, 2, 3):
        | Shelter open.
        | Bring cots.
      Differing text (message 4):
        | Shelter open.
      Differing text (message 5):
        | Bring cots.
      Not read: logo.png (message 2)
      Not read: application/pdf (message 5)

    5 messages: 5 copies of 1 bulletin, 0 unreadable
    """
  expect_report(contents, report)
}
