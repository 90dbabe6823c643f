// When each copy arrived, and which was the earliest.
import server/scenarios
import ../main { expect_report, mails }

test "an arrival is a Received date that has a zone, or else the separator's" with scenarios {
  headers = [
    "Date: Tue, 5 Jan 2027 13:00:00 +0000\nX-Gateway-Trace: N2XYZ*,WIDE2-1\nX-Gateway-Trace: k1abc*",
    "Received: by home; Tue, 5 Jan 2027 13:30:00\n"
      + "X-Gateway-Trace: N2XYZ*\nX-Gateway-Trace: K1ABC*,WIDE1-1",
    "Received: by N2XYZ with AX25; Tue, 5 Jan 2027 15:30:00 +0100\nX-Gateway-Trace: KB1DEF*",
  ]
  below_separator = "Subject: Bulletin 42 de W1AW\n\nShelter open.\n\n"
  contents = mails(headers.map(header => "{header}\n\nShelter open."))
    + "From gw@example.org Tue Jan  5 09:30:00 EST 2027\n{below_separator}"
    + "From gw@example.org Thu Jan  1 00:00:00 1970\n{below_separator}"
  report = """
    Bulletin 42 from W1AW: 5 copies
      Earliest arrival: 2027-01-05T14:30:00Z (message 3)
      No arrival time: message 5
      Paths:
        confirmed    K1ABC*,N2XYZ*,WIDE2-1 (message 1)
        void         K1ABC*,WIDE1-1,N2XYZ* (message 2)
        confirmed    KB1DEF* (message 3)
      No path: messages 4, 5
      Text (messages 1, 2, 3, 4, 5):
        | Shelter open.

    5 messages: 5 copies of 1 bulletin, 0 unreadable
    """
  expect_report(contents, report)
}
