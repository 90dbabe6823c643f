// Which record each message lands in.
import server/scenarios
import ../main { expect_report, mail, mails, trace_header }

test "copies merge, and other mail is listed" with scenarios {
  contents = mail("\nShelter open.\n\n>From noon.")
    + mail("\nNoon.", "Lunch?")
    + mail("Received: by home; 5 Jan 2027 09:00 -0500\n\nShelter opxn.", "bulletin 42 de w1aw")
    + "From gateway@example.org\nSubject: Bulletin 42 de W1AW\n\nShelter open.\n\n>From noon.\n\n"
    + "From gateway@example.org\nSubject: Bulletin 43 de W1AW\n\n"
  report = """
    Bulletin 42 from W1AW: 3 copies
      Earliest arrival: 2027-01-05T14:00:00Z (message 3)
      No arrival time: message 4
      No path: messages 1, 3, 4
      Text (messages 1, 4):
        | Shelter open.
        |
        | From noon.
      Differing text (message 3):
        | Shelter opxn.

    Bulletin 43 from W1AW: 1 copy
      Earliest arrival: unknown
      No path: message 5
      Text (message 5): empty

    Unreadable messages:
      message 2 "Lunch?": it doesn't give both a bulletin number and an originating station

    5 messages: 4 copies of 2 bulletins, 1 unreadable
    """
  expect_report(contents, report, exit_code: 1)
}

test "a station of several words needs its header" with scenarios {
  subject = "Bulletin 7 from Shelter 1: Flood"
  rest = "{trace_header}\nShelter open."
  contents =
    mail(rest, subject) + mail("X-Bulletin-Number: 7\nX-Origin-Station: Shelter 1\n{rest}", subject)
  report = """
    Bulletin 7 from Shelter 1: 1 copy
      Earliest arrival: 2027-01-05T15:00:00Z (message 2)
      Paths:
        confirmed    K1ABC*,N2XYZ* (message 2)
      Text (message 2):
        | Shelter open.

    Unreadable messages:
      message 1 "{subject}": it doesn't give both a bulletin number and an originating station

    2 messages: 1 copy of 1 bulletin, 1 unreadable
    """
  expect_report(contents, report, exit_code: 1)
}

test "punctuation in a subject doesn't split a bulletin" with scenarios {
  contents = [
    ("Bulletin #42 de W1AW", 150),
    ("Bulletin 42 de W1AW?", 15),
    ("Bulletin 42 de W1AW", 150),
    ("=?utf-8?B?QnVsbGV0aW4gWzQyXSBkZSDigJxXMUFX4oCd?=", 150),
    ("Bulletin 42 de W1AW- Flood", 150),
    ("Bulletin 42 de W1AW...Flood", 150),
    ("Bulletin 42 de W1AW…", 150),
  ].map(((subject, count)) => mail("\n{count} beds", subject))
  report = """
    Bulletin 42 from W1AW: 7 copies
      Earliest arrival: 2027-01-05T15:00:00Z (message 1)
      No path: messages 1, 2, 3, 4, 5, 6, 7
      Text (messages 1, 3, 4, 5, 6, 7):
        | 150 beds
      Differing text (message 2):
        | 15 beds

    7 messages: 7 copies of 1 bulletin, 0 unreadable
    """
  expect_report(contents.join(""), report)
}

test "marks that are part of a number or a station stay, and so do a header's" with scenarios {
  contents = mail("\n150 beds", "Bulletin #42[a] de W1AW")
    + mail("\n150 beds", "Bulletin 4? de W1AW")
    + mail("\n150 beds", "Bulletin 42 de 'W1AW-7'")
    + mail("X-Bulletin-Number: #42\n\n150 beds")
  var report = ""
  for at, id in ["42[a] from W1AW", "4? from W1AW", "42 from W1AW-7", "#42 from W1AW"] {
    report += "Bulletin {id}: 1 copy\n  Earliest arrival: 2027-01-05T15:00:00Z (message {at + 1})\n"
    report += "  No path: message {at + 1}\n  Text (message {at + 1}):\n    | 150 beds\n\n"
  }

  expect_report(contents, "{report}4 messages: 4 copies of 4 bulletins, 0 unreadable")
}

test "an unreadable message is listed with its reason" with scenarios {
  cut_file = "begin 644 notes.txt\nM0G)I;F<@8V]T<RP@8FQA;FME=',@86YD('=A=&5R('1O('1H92!E87-T(&1O"
  contents = mails([
    "X-Gateway-Trace: K1ABC*\n\nShelter open.",
    "X-Bulletin-Number: 42\nX-Bulletin-Number: 43\n\nShelter open.",
    "X-Origin-Station: =?utf-8?Q?W1=FFW?=\n\nShelter open.",
    "Content-Type: multipart/mixed; boundary=b\n\n--b\n\nShelter open.",
    "X-Gateway-Trace: N2XYZ*\n\nShelter open.\n{cut_file}",
    "X-Gateway-Trace: W3QRS*\n\nShelter op",
  ]).trim_end()
  report = """
    Bulletin 42 from W1AW: 1 copy
      Earliest arrival: 2027-01-05T15:00:00Z (message 1)
      Paths:
        confirmed    K1ABC* (message 1)
      Text (message 1):
        | Shelter open.

    Unreadable messages:
      message 2 "Bulletin 42 de W1AW": it gives more than one bulletin number or originating station
      message 3 "Bulletin 42 de W1AW": its bulletin number or originating station is garbled
      message 4 "Bulletin 42 de W1AW": its headers or MIME parts are malformed or cut short
      message 5 "Bulletin 42 de W1AW": its text can't be decoded
      message 6 "Bulletin 42 de W1AW": it's cut short, in its header or in the middle of a line

    6 messages: 1 copy of 1 bulletin, 5 unreadable
    """
  expect_report(contents, report, exit_code: 1)
}

test "a subject names a bulletin only if it begins with a number and a whole station"
    with scenarios {
  subjects = [
    "[net] BULLETIN # 42 from - W1AW - Flood",
    "Bulletin 42 de (w1aw)(corrected)",
    "Bulletin 042 de W1AW",
    "Bulletin 7 de \"EOC\": Flood",
    "Re: Bulletin 42 de W1AW",
    "Bulletin 7 de EOC Flood",
    "Bulletin 42 de : K1ABC is down",
  ]
  contents = subjects.map(subject => mail("\nShelter open.", subject)).join("")
  report = """
    Bulletin 42 from W1AW: 2 copies
      Earliest arrival: 2027-01-05T15:00:00Z (message 1)
      No path: messages 1, 2
      Text (messages 1, 2):
        | Shelter open.

    Bulletin 042 from W1AW: 1 copy
      Earliest arrival: 2027-01-05T15:00:00Z (message 3)
      No path: message 3
      Text (message 3):
        | Shelter open.

    Bulletin 7 from EOC: 1 copy
      Earliest arrival: 2027-01-05T15:00:00Z (message 4)
      No path: message 4
      Text (message 4):
        | Shelter open.

    Unreadable messages:
      message 5 "Re: Bulletin 42 de W1AW": it doesn't give both a bulletin number and an originating station
      message 6 "Bulletin 7 de EOC Flood": it doesn't give both a bulletin number and an originating station
      message 7 "Bulletin 42 de : K1ABC is down": it doesn't give both a bulletin number and an originating station

    7 messages: 4 copies of 3 bulletins, 3 unreadable
    """
  expect_report(contents, report, exit_code: 1)
}
