// What --bbs makes of the routing lines above a text.
import server/scenarios { CommandResult, run_command }
import ../main { expect_report, mail, trace_header, two_boards, with_bbs, with_mailbox }
import ../samples { file, multipart }

test "without --bbs, routing lines are text" with scenarios {
  contents = mail("\n{two_boards}\nShelter open.")
    + mail("X-Gateway-Trace: KB1DEF*\n\nR:12 cots\n\nShelter open.", at: "14:20")
  report = """
    Bulletin 42 from W1AW: 2 copies
      Earliest arrival: 2027-01-05T14:20:00Z (message 2)
      Paths:
        confirmed    KB1DEF* (message 2)
      No path: message 1
      No text has more copies than every other.
      Differing text (message 1):
        | R:270105/1455Z @:N2XYZ.#NY.USA.NOAM #:123 [Albany]
        | R:270105/1410Z 4471@K1ABC.#CT.USA.NOAM
        |
        | Shelter open.
      Differing text (message 2):
        | R:12 cots
        |
        | Shelter open.

    2 messages: 2 copies of 1 bulletin, 0 unreadable
    """
  expect_report(contents, report)
}

test "copies that crossed different boards have the same text" with scenarios {
  one_board = "R:270105/1430Z 88@w3qrs.#EPA.PA.USA.NOAM BPQ6.0.24\n"
  quicker = "R:270105/1450Z 124@N2XYZ\nR:270105/1410Z @:K1ABC #:4471\n"
  sender = "R:270105/1400Z @:W1AW.CT.USA.NOAM #:9\n"
  contents = mail("\n{two_boards}\nShelter open, 150 beds.")
    + mail("\n{one_board}{sender}\nShelter open, 150 beds.", at: "14:40")
    + mail("X-Gateway-Trace: KB1DEF*\n\nShelter open, 15 beds.", at: "14:20")
    + mail("X-Gateway-Trace: KB1DEF*\n\nShelter open, 15 beds.", at: "14:25")
    + mail("\n{quicker}{sender}\nShelter open, 150 beds.", at: "15:10")
  report = """
    Bulletin 42 from W1AW: 5 copies
      Earliest arrival: 2027-01-05T14:20:00Z (message 3)
      Paths:
        confirmed    K1ABC*,N2XYZ* (messages 1, 5)
        confirmed    W3QRS* (message 2)
        confirmed    KB1DEF* (messages 3, 4)
      Slowest leg: K1ABC to N2XYZ, 45 min (message 1)
      Text (messages 1, 2, 5):
        | Shelter open, 150 beds.
      Differing text (messages 3, 4):
        | Shelter open, 15 beds.

    5 messages: 5 copies of 1 bulletin, 0 unreadable
    """
  expect_report(contents, report, args: with_bbs)
}

test "a block is found in any text once it's decoded, and only at its top" with scenarios {
  quoted = "Content-Type: text/plain; charset=utf-8\nContent-Transfer-Encoding: quoted-printable\n"
  base64 = "DQpSOjI3MDEwNS8xNDMwWgk3QFZFMkFCQw0KIA0KDQpTaGVsdGVyIG9wZW4uDQo="
  line = "R:270105/1430Z @:W3QRS"
  attached = file("text/plain", "bulletin.txt", "{line}\n\nShelter open.\n")
  noisy = "R:270105/1430Z @:VE2ABC.#MTL.QC.CAN.NOAM [Montr=E9al]"
  contents = mail("{quoted}\n{noisy}\n\nShelter open.")
    + mail("Content-Transfer-Encoding: base64\n\n{base64}", at: "15:01")
    + mail(multipart("mixed", ["\n", attached]), at: "15:02")
    + mail("\n{line}\n\nShelter open.\n\nR:270105/1400Z @:K1ABC", at: "15:03")
    + mail("\n{line}", at: "15:04")
    + mail("{quoted}\nR:270105/1430Z @:VE2ABC [Montr=E9al]\n\nShelter op=E8n.", at: "15:05")
  report = """
    Bulletin 42 from W1AW: 6 copies
      Earliest arrival: 2027-01-05T15:00:00Z (message 1)
      Paths:
        confirmed    VE2ABC* (messages 1, 2, 6)
        confirmed    W3QRS* (messages 3, 4, 5)
      Text (messages 1, 2, 3):
        | Shelter open.
      Differing text (message 4):
        | Shelter open.
        |
        | R:270105/1400Z @:K1ABC
      Differing text (message 5): empty
      Differing text (message 6):
        | Shelter op\u{fffd}n.
        As sent: Shelter op\\xE8n.

    6 messages: 6 copies of 1 bulletin, 0 unreadable
    """
  expect_report(contents, report, args: with_bbs)
}

test "the sender's own line is no hop, if it's at the bottom" with scenarios {
  round_trip = "R:270105/1420 @:W1AW\nR:270105/1410 @:K1ABC\nR:270105/1400 @:W1AW\n"
  first = mail("\nR:270105/1400Z @:W1aw.CT.USA.NOAM\n\nShelter open.")
  contents = first.replace("de W1AW", "de w1aw")
    + mail("\nR:270105/1400Z @:W1AW-0\n\nShelter open.", at: "15:01")
    + mail("\n{round_trip}\nShelter open.", at: "15:02")
    + mail("X-Gateway-Trace: KB1DEF*\n\nR:270105/1400Z @:W1AW\n\nShelter open.", at: "15:03")
  report = """
    Bulletin 42 from w1aw: 4 copies
      Earliest arrival: 2027-01-05T15:00:00Z (message 1)
      Paths:
        confirmed    W1AW-0* (message 2)
        confirmed    K1ABC*,W1AW* (message 3)
        confirmed    KB1DEF* (message 4)
      No path: message 1
      Text (messages 1, 2, 3, 4):
        | Shelter open.

    4 messages: 4 copies of 1 bulletin, 0 unreadable
    """
  with_mailbox("", () => {
    expect run_command("- --bbs", input: contents) == CommandResult { stdout: "{report}\n" }
  })
}

test "a block confirms, agrees and disagrees as a hop log does" with scenarios {
  void_log = "Content-Type: text/x-hop-log\n\nK1ABC unused\nN1GHI used\n"
  contents = mail("X-Gateway-Trace: K1ABC*,N2XYZ*,WIDE2-1\n\n{two_boards}\nShelter open.")
    + mail("X-Gateway-Trace: KB1DEF*\n\nR:270105/1430Z @:W3QRS\n\nShelter open.", at: "15:01")
    + mail(
      multipart("mixed", ["\nR:270105/1430Z @:N1GHI\n\nShelter open.\n", void_log]),
      at: "15:02",
    )
  report = """
    Bulletin 42 from W1AW: 3 copies
      Earliest arrival: 2027-01-05T15:00:00Z (message 1)
      Paths:
        confirmed    K1ABC*,N2XYZ*,WIDE2-1 (message 1)
        confirmed    K1ABC*,N2XYZ* (message 1)
        unconfirmed  KB1DEF* (message 2)
        unconfirmed  W3QRS* (message 2)
        void         K1ABC,N1GHI* (message 3)
        unconfirmed  N1GHI* (message 3)
      Paths that disagree: message 2
      Slowest leg: K1ABC to N2XYZ, 45 min (message 1)
      Text (messages 1, 2, 3):
        | Shelter open.

    3 messages: 3 copies of 1 bulletin, 0 unreadable
    """
  expect_report(contents, report, args: with_bbs)
}

test "a damaged block stays in the text, and its copy confirms nothing" with scenarios {
  damaged = "R:270105/1455Z @:N2XYZ\nR:270105/1410Z @:K1ABC\nR;270105/1400Z @:W1AW\n"
  contents = mail("\nR:270105/1430Z @:W3QRS\n\nShelter open.")
    + mail("{trace_header}\n{damaged}\nShelter open.", at: "15:01")
    + mail("\nR:270105/1430Z @:KB1DEF\nShelter open.", at: "15:02")
    + mail("X-Gateway-Trace: W3QRS*\n\nShelter open.", at: "15:03")
  report = """
    Bulletin 42 from W1AW: 4 copies
      Earliest arrival: 2027-01-05T15:00:00Z (message 1)
      Paths:
        confirmed    W3QRS* (messages 1, 4)
        unconfirmed  K1ABC*,N2XYZ* (message 2)
      No path: message 3
      Unreadable routing lines: messages 2, 3
      Text (messages 1, 4):
        | Shelter open.
      Differing text (message 2):
        | R:270105/1455Z @:N2XYZ
        | R:270105/1410Z @:K1ABC
        | R;270105/1400Z @:W1AW
        |
        | Shelter open.
      Differing text (message 3):
        | R:270105/1430Z @:KB1DEF
        | Shelter open.

    4 messages: 4 copies of 1 bulletin, 0 unreadable
    """
  expect_report(contents, report, exit_code: 1, args: with_bbs)
}

test "a plain version that's only a block isn't blank, so its HTML isn't compared" with scenarios {
  versions = multipart("alternative", [
    "Content-Type: text/plain\n\n{two_boards.trim_end()}",
    "Content-Type: text/html\n\n<p>Shelter open, 150 beds.</p>",
  ])
  report = """
    Bulletin 42 from W1AW: 1 copy
      Earliest arrival: 2027-01-05T15:00:00Z (message 1)
      Paths:
        confirmed    K1ABC*,N2XYZ* (message 1)
      Slowest leg: K1ABC to N2XYZ, 45 min (message 1)
      Text (message 1): empty

    1 message: 1 copy of 1 bulletin, 0 unreadable
    """
  expect_report(mail(versions), report, args: each(with_bbs, "--bbs --brief net.mbox"))
}

test "a record gives its slowest leg, and the copies whose clocks run backward" with scenarios {
  tops = [
    "R:270105/1400Z @:N2XYZ\nR:270105/0900 @:K1ABC\nR:261201/0000Z @:W1AW",
    "R:270102/0050Z @:N2XYZ\nR:270101/0020z @:K1ABC\nR:261230/2350Z @:W1AW",
    "R:270105/1400Z @:N2XYZ\nR:270104/1330Z @:W3QRS\nR:270109/1400Z @:W1AW",
    "R:270229/1400Z @:W3QRS\nR:270105/1400Z @:W1AW",
  ]
  contents = List.filled_by(4, at => mail("\n{tops[at]}\n\nShelter open.", at: "15:0{at}")).join("")
    + "From MAILER-DAEMON\nSubject: Bulletin 43 de W1AW\n\n"
    + "R:270105/1400Z @:K1ABC\nR:270105/1400Z @:W1AW\n\nRoad shut.\n\n"
  report = """
    Bulletin 42 from W1AW: 4 copies
      Earliest arrival: 2027-01-05T15:00:00Z (message 1)
      Paths:
        confirmed    K1ABC*,N2XYZ* (messages 1, 2)
        confirmed    W3QRS*,N2XYZ* (message 3)
        confirmed    W3QRS* (message 4)
      Slowest leg: W1AW to K1ABC, 1470 min (message 2)
      Clock runs backward: message 3
      Text (messages 1, 2, 3, 4):
        | Shelter open.

    Bulletin 43 from W1AW: 1 copy
      Earliest arrival: unknown
      Paths:
        confirmed    K1ABC* (message 5)
      Slowest leg: W1AW to K1ABC, 0 min (message 5)
      Text (message 5):
        | Road shut.

    5 messages: 5 copies of 2 bulletins, 0 unreadable
    """
  expect_report(contents, report, args: with_bbs)
}

test "a leg may span the whole century, in either direction" with scenarios {
  (first, last) = ("R:000101/0000Z @:A\n", "R:991231/2359Z @:B\n")
  (top, line) = each(
    (last + first, "  Slowest leg: A to B, 52595999 min (message 1)"),
    (first + last, "  Clock runs backward: message 1"),
  )
  with_mailbox(mail("\n{top}"), () => {
    expect run_command(with_bbs).stdout.contains("* (message 1)\n{line}\n  Text")
  })
}
