// Where each message of a mailbox begins and ends.
import server/scenarios { run_command }
import ../main { expect_report, mail, trace_header, with_mailbox }

test "an empty mailbox has no bulletins" with scenarios {
  expect_report("", "0 messages: 0 copies of 0 bulletins, 0 unreadable")
}

test "a Content-Length can't hide the next message" with scenarios {
  hidden = mail("\nHidden", "Bulletin 2 de W1AW")
  size = "Hi\n\n".size + hidden.size - each(0, 1)
  with_mailbox(mail("Content-Length: {size}\n\nHi", "Bulletin 1 de W1AW") + hidden, () => {
    expect run_command("net.mbox").stdout.contains("2 messages: 2 copies of 2 bulletins")
  })
}

test "a message whose separator has no date isn't taken for part of the one before" with scenarios {
  contents = mail("\nHi", "Bulletin 1 de W1AW")
    + "From MAILER-DAEMON\nSubject: Bulletin 1 de W1AW\nX-Gateway-Trace: A*\n\nHi\n\n"
    + "From root\nSubject: Lunch?\n\nNoon.\n"
  report = """
    Bulletin 1 from W1AW: 2 copies
      Earliest arrival: 2027-01-05T15:00:00Z (message 1)
      No arrival time: message 2
      Paths:
        confirmed    A* (message 2)
      No path: message 1
      Text (messages 1, 2):
        | Hi

    Unreadable messages:
      message 3 "Lunch?": it doesn't give both a bulletin number and an originating station

    3 messages: 2 copies of 1 bulletin, 1 unreadable
    """
  expect_report(contents, report, exit_code: 1)
}

test "exports that each begin with a byte order mark can be joined" with scenarios {
  exports = [
    mail("{trace_header}\nShelter open.", at: "14:05"),
    mail("X-Gateway-Trace: KB1DEF*\n\nShelter open.", at: "14:10"),
    "From MAILER-DAEMON\nSubject: Bulletin 42 de W1AW\nX-Gateway-Trace: W3QRS*\n\nShelter open.\n\n",
  ]
  report = """
    Bulletin 42 from W1AW: 3 copies
      Earliest arrival: 2027-01-05T14:05:00Z (message 1)
      No arrival time: message 3
      Paths:
        confirmed    K1ABC*,N2XYZ* (message 1)
        confirmed    KB1DEF* (message 2)
        confirmed    W3QRS* (message 3)
      Text (messages 1, 2, 3):
        | Shelter open.

    3 messages: 3 copies of 1 bulletin, 0 unreadable
    """
  expect_report(exports.map(contents => "\u{feff}{contents}").join(""), report)
}

test "a separator may be undated or in mid-line, and a body's From line is none" with scenarios {
  quoted = "\nShelter open.\n\n>From noon on."
  contents = mail("X-Gateway-Trace: K1ABC*\nContent-Length: 159\n{quoted}")
    + mail("X-Gateway-Trace: N2XYZ*\n\nShelter open.\n\nFrom noon on.")
    + mail("X-Gateway-Trace: KB1DEF*\n\nShelter op").trim_end()
    + mail("X-Gateway-Trace: W3QRS*\n{quoted}")
    + "From root\nSubject: Bulletin 42 de W1AW\n{quoted}\n\n"
  report = """
    Bulletin 42 from W1AW: 4 copies
      Earliest arrival: 2027-01-05T15:00:00Z (message 1)
      No arrival time: message 5
      Paths:
        confirmed    K1ABC* (message 1)
        confirmed    N2XYZ* (message 2)
        confirmed    W3QRS* (message 4)
      No path: message 5
      Text (messages 1, 2, 4, 5):
        | Shelter open.
        |
        | From noon on.

    Unreadable messages:
      message 3 "Bulletin 42 de W1AW": it's cut short, in its header or in the middle of a line

    5 messages: 4 copies of 1 bulletin, 1 unreadable
    """
  expect_report(contents, report, exit_code: 1)
}
