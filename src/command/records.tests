// Which record each message lands in.
import server/scenarios
import ../main { expect_report, mail, trace_header }

test "copies merge, and other mail is listed" with scenarios {
  contents = mail("\nShelter open.\n\n>From noon.")
    + mail("\nNoon.", "Lunch?")
    + mail("Received: by home; 5 Jan 2027 09:00 -0500\n\nShelter opxn.", "bulletin 42 de w1aw")
    + "From gateway@example.org\nSubject: Bulletin 42 de W1AW\n\nShelter open.\n\n>From noon.\n\n"
    + "From gateway@example.org\nSubject: Bulletin 43 de W1AW\n\n"
  report = """
    Bulletin 42 from W1AW: 3 copies
      Earliest arrival: 2027-01-05T14:00:00Z (message 3)
      No arrival time: message 4
      No path: messages 1, 3, 4
      Text (messages 1, 4):
        | Shelter open.
        |
        | From noon.
      Differing text (message 3):
        | Shelter opxn.

    Bulletin 43 from W1AW: 1 copy
      Earliest arrival: unknown
      No path: message 5
      Text (message 5): empty

    Unreadable messages:
      message 2 "Lunch?": it doesn't give both a bulletin number and an originating station

    5 messages: 4 copies of 2 bulletins, 1 unreadable
    """
  expect_report(contents, report, exit_code: 1)
}

test "a station of several words needs its header" with scenarios {
  subject = "Bulletin 7 from Shelter 1: Flood"
  rest = "{trace_header}\nShelter open."
  contents =
    mail(rest, subject) + mail("X-Bulletin-Number: 7\nX-Origin-Station: Shelter 1\n{rest}", subject)
  report = """
    Bulletin 7 from Shelter 1: 1 copy
      Earliest arrival: 2027-01-05T15:00:00Z (message 2)
      Paths:
        confirmed    K1ABC*,N2XYZ* (message 2)
      Text (message 2):
        | Shelter open.

    Unreadable messages:
      message 1 "{subject}": it doesn't give both a bulletin number and an originating station

    2 messages: 1 copy of 1 bulletin, 1 unreadable
    """
  expect_report(contents, report, exit_code: 1)
}

test "punctuation in a subject doesn't split a bulletin" with scenarios {
  contents = [
    ("Bulletin #42 de W1AW", 150),
    ("Bulletin 42 de W1AW?", 15),
    ("Bulletin 42 de W1AW", 150),
    ("=?utf-8?B?QnVsbGV0aW4gWzQyXSBkZSDigJxXMUFX4oCd?=", 150),
    ("Bulletin 42 de W1AW- Flood", 150),
    ("Bulletin 42 de W1AW...Flood", 150),
    ("Bulletin 42 de W1AW…", 150),
  ].map(((subject, count)) => mail("\n{count} beds", subject))
  report = """
    Bulletin 42 from W1AW: 7 copies
      Earliest arrival: 2027-01-05T15:00:00Z (message 1)
      No path: messages 1, 2, 3, 4, 5, 6, 7
      Text (messages 1, 3, 4, 5, 6, 7):
        | 150 beds
      Differing text (message 2):
        | 15 beds

    7 messages: 7 copies of 1 bulletin, 0 unreadable
    """
  expect_report(contents.join(""), report)
}

test "marks that are part of a number or a station stay, and so do a header's" with scenarios {
  contents = mail("\n150 beds", "Bulletin #42[a] de W1AW")
    + mail("\n150 beds", "Bulletin 4? de W1AW")
    + mail("\n150 beds", "Bulletin 42 de 'W1AW-7'")
    + mail("X-Bulletin-Number: #42\n\n150 beds")
  var report = ""
  for at, id in ["42[a] from W1AW", "4? from W1AW", "42 from W1AW-7", "#42 from W1AW"] {
    report += "Bulletin {id}: 1 copy\n  Earliest arrival: 2027-01-05T15:00:00Z (message {at + 1})\n"
    report += "  No path: message {at + 1}\n  Text (message {at + 1}):\n    | 150 beds\n\n"
  }

  expect_report(contents, "{report}4 messages: 4 copies of 4 bulletins, 0 unreadable")
}
