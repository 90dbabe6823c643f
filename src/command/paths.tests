// The paths that a record lists, from traces and hop logs.
import server/scenarios
import ../main { expect_report, mail, mails, shelter, trace_header }
import ../samples { file, multipart }

test "a record lists its paths, and keeps a copy whose trace is damaged" with scenarios {
  contents = ["A*,B*", "A,B*", "a*, b*", "A*,?"]
    .map(hops => mail("X-Gateway-Trace: {hops}\n\nHi", "Bulletin 1 de W1AW"))
    .join("")
  report = """
    Bulletin 1 from W1AW: 4 copies
      Earliest arrival: 2027-01-05T15:00:00Z (message 1)
      Paths:
        confirmed    A*,B* (messages 1, 3)
        void         A,B* (message 2)
      No path: message 4
      Unreadable trace: message 4
      Text (messages 1, 2, 3, 4):
        | Hi

    4 messages: 4 copies of 1 bulletin, 0 unreadable
    """
  expect_report(contents, report, exit_code: 1)
}

test "a radio hop may say via in place of with" with scenarios {
  values = [
    "by W3QRS with AX25; Tue, 5 Jan 2027 14:05:00 +0000\n"
      + "Received: by N2XYZ via AX25; Tue, 5 Jan 2027 14:03:00 +0000\n"
      + "Received: by K1ABC with AX25; Tue, 5 Jan 2027 14:01:00 +0000",
    "by mail.example.org (not via AX25) with ESMTP; Tue, 5 Jan 2027 14:09:00 +0000\n"
      + "Received: by kb1def VIA ax.25 with AX25; Tue, 5 Jan 2027 14:07:00 +0000",
    "from K1ABC via AX25; Tue, 5 Jan 2027 14:12:00 +0000\n"
      + "Received: by K1ABC with AX25; Tue, 5 Jan 2027 14:10:00 +0000",
  ]
  contents = values.map(value => mail("Received: {value}\n\nShelter open.", at: "14:15")).join("")
  report = """
    Bulletin 42 from W1AW: 3 copies
      Earliest arrival: 2027-01-05T14:05:00Z (message 1)
      Paths:
        confirmed    K1ABC*,N2XYZ*,W3QRS* (message 1)
        confirmed    KB1DEF* (message 2)
      No path: message 3
      Unreadable trace: message 3
      Text (messages 1, 2, 3):
        | Shelter open.

    3 messages: 3 copies of 1 bulletin, 0 unreadable
    """
  expect_report(contents, report, exit_code: 1)
}

test "punctuation around AX25 drops no hop, and more joined on is unreadable" with scenarios {
  radios = ["with AX25:", "with AX25.;", "via [AX.25];", "with AX25/1200;", "with AX25UI;"]
  rests = radios.map(radio => {
    "Received: from N2XYZ by W3QRS with AX25; Tue, 5 Jan 2027 14:20:00 +0000\n"
      + "Received: from K1ABC by N2XYZ {radio} Tue, 5 Jan 2027 14:10:00 +0000\n"
      + "Received: from W1AW by K1ABC with AX25; Tue, 5 Jan 2027 14:00:00 +0000\n\nShelter open."
  })

  report = """
    Bulletin 42 from W1AW: 5 copies
      Earliest arrival: 2027-01-05T14:20:00Z (message 1)
      Paths:
        confirmed    K1ABC*,N2XYZ*,W3QRS* (messages 1, 2, 3)
      No path: messages 4, 5
      Unreadable trace: messages 4, 5
      Text (messages 1, 2, 3, 4, 5):
        | Shelter open.

    5 messages: 5 copies of 1 bulletin, 0 unreadable
    """
  expect_report(mails(rests), report, exit_code: 1)
}

test "a hop log is checked against the trace, and is no part of the text" with scenarios {
  contents = [("A*,B", "A used"), ("C*", "D used"), ("E*", "E")]
    .map(((hops, log)) => {
      parts = multipart("mixed", ["\nHi", "Content-Type: text/plain; name=hops.log\n\n{log}"])
      mail("X-Gateway-Trace: {hops}\n{parts}", "Bulletin 1 de W1AW")
    })
    .join("")
  report = """
    Bulletin 1 from W1AW: 3 copies
      Earliest arrival: 2027-01-05T15:00:00Z (message 1)
      Paths:
        confirmed    A*,B (message 1)
        confirmed    A* (message 1)
        unconfirmed  C* (message 2)
        unconfirmed  D* (message 2)
        unconfirmed  E* (message 3)
      Unreadable hop log: message 3
      Paths that disagree: message 2
      Text (messages 1, 2, 3):
        | Hi

    3 messages: 3 copies of 1 bulletin, 0 unreadable
    """
  expect_report(contents, report, exit_code: 1)
}

test "a hop log is found whatever else is in its name" with scenarios {
  void_log = file("application/octet-stream", "hops-42.log", "K1ABC unused\nN2XYZ used")
  log = file("text/plain", "Hop.log", "KB1DEF used\nWIDE2-1 unused")
  workshops = file("text/plain", "workshops.txt", "First aid at noon.")
  last_hop = file("text/plain", "last-hop.txt", "Signal weak.")
  contents = mail(trace_header + multipart("mixed", [shelter, void_log]), at: "14:05")
    + mail("X-Gateway-Trace: KB1DEF*\n" + multipart("mixed", [shelter, log]), at: "14:06")
    + mail(
      multipart("mixed", [shelter, file("text/plain", "hoplog42.txt", "W3QRS used")]),
      at: "14:07",
    )
    + mail(
      "X-Gateway-Trace: W3QRS*\n" + multipart("mixed", [shelter, workshops, last_hop]),
      at: "14:08",
    )
  report = """
    Bulletin 42 from W1AW: 4 copies
      Earliest arrival: 2027-01-05T14:05:00Z (message 1)
      Paths:
        unconfirmed  K1ABC*,N2XYZ* (message 1)
        void         K1ABC,N2XYZ* (message 1)
        confirmed    KB1DEF* (message 2)
        confirmed    KB1DEF*,WIDE2-1 (message 2)
        confirmed    W3QRS* (messages 3, 4)
      Paths that disagree: message 1
      Text (messages 1, 2, 3):
        | Shelter open.
      Differing text (message 4):
        | Shelter open.
        | First aid at noon.
        | Signal weak.

    4 messages: 4 copies of 1 bulletin, 0 unreadable
    """
  expect_report(contents, report)
}

test "a comment in a Received header is no hop, and an unclear hop is unreadable" with scenarios {
  middles = [
    "from K1ABC (heard by KB1DEF) by N2XYZ with (AX25)",
    "by N2XYZ via (2m) AX25",
    "by mail.example.org with ESMTP (AX25)",
    "from K1ABC (relay by N2XYZ with AX25",
    "by N2XYZ with KISS/AX25",
    "from K1ABC by with AX25",
  ]
  contents = mails(middles.map(middle => {
    "Received: by W3QRS with AX25; Tue, 5 Jan 2027 09:20:00 -0500 (EST)\n"
      + "Received: {middle}; Tue, 5 Jan 2027 14:10:00 +0000\n"
      + "Received: by K1ABC with AX25; Tue, 5 Jan 2027 14:00:00 +0000\n\nShelter open."
  }))

  report = """
    Bulletin 42 from W1AW: 6 copies
      Earliest arrival: 2027-01-05T14:20:00Z (message 1)
      Paths:
        confirmed    K1ABC*,N2XYZ*,W3QRS* (messages 1, 2)
        confirmed    K1ABC*,W3QRS* (message 3)
      No path: messages 4, 5, 6
      Unreadable trace: messages 4, 5, 6
      Text (messages 1, 2, 3, 4, 5, 6):
        | Shelter open.

    6 messages: 6 copies of 1 bulletin, 0 unreadable
    """
  expect_report(contents, report, exit_code: 1)
}
