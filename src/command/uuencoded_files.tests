// Files that are uuencoded in a body.
import server/scenarios
import ../main { expect_report, mails, with_brief }
import ../samples { Transfer, encoded, multipart }

// Its hop log says "N2XYZ unused" and "K1ABC used".
const body_with_log =
  "Shelter open.\nbegin 644 hops.log\n83C)865H@=6YU<V5D\"DLQ04)#('5S960*\n`\nend"

// The report on three copies that each have that body, and the trace K1ABC*.
const void_log_report = """
  Bulletin 42 from W1AW: 3 copies
    Earliest arrival: 2027-01-05T15:00:00Z (message 1)
    Paths:
      unconfirmed  K1ABC* (messages 1, 2, 3)
      void         N2XYZ,K1ABC* (messages 1, 2, 3)
    Text (messages 1, 2, 3):
      | Shelter open.

  3 messages: 3 copies of 1 bulletin, 0 unreadable
  """

test "a body that has a name and a uuencoded file is compared once" with scenarios {
  names = [
    "Content-Disposition: inline; filename=b.txt\n",
    "Content-Type: text/plain; name=b.txt\n",
    "",
  ]
  rests = names.map(name => "X-Gateway-Trace: K1ABC*\n{name}\n{body_with_log}")
  expect_report(mails(rests), void_log_report)
}

test "a uuencoded hop log is found in a body that has a transfer encoding" with scenarios {
  rests = [
    "\n{body_with_log}",
    "Content-Transfer-Encoding: quoted-printable\n\n{body_with_log.replace("=", "=3D")}",
    encoded("{body_with_log}\n", :base64),
  ]
  expect_report(mails(rests.map(rest => "X-Gateway-Trace: K1ABC*\n{rest}")), void_log_report)
}

test "a named body in any transfer encoding has its block and its hop log" with scenarios {
  body = "R:270105/1410Z @:K1ABC.#CT.USA.NOAM\nR:270105/1400Z @:W1AW.#CT.USA.NOAM\n\n"
    + "Shelter open.\nbegin 644 hops.log\n:2S%!0D,@=7-E9`I7241%,BTQ('5N=7-E9`H`\n`\nend"
  rests = [
    "Content-Disposition: inline; filename=b.txt\n\n{body}",
    "Content-Type: text/plain; name=b.txt\n{encoded(body, each(Transfer.all))}",
    "\n{body}",
  ]
  report = """
    Bulletin 42 from W1AW: 3 copies
      Earliest arrival: 2027-01-05T15:00:00Z (message 1)
      Paths:
        confirmed    K1ABC* (messages 1, 2, 3)
      Slowest leg: W1AW to K1ABC, 10 min (message 1)
      Text (messages 1, 2, 3):
        | Shelter open.

    3 messages: 3 copies of 1 bulletin, 0 unreadable
    """
  expect_report(mails(rests), report, args: "--bbs {with_brief}")
}

test "words below a cut file are text, even if an end line follows" with scenarios {
  cut_file = "begin 644 map.gif\nM1TE&.#EA{">'AX".repeat(13)}\n"
  (many, few) =
    ("{cut_file}\nShelter open, 150 beds.\nend", "{cut_file}\nShelter open, 15 beds.\nend")
  report = """
    Bulletin 42 from W1AW: 3 copies
      Earliest arrival: 2027-01-05T15:00:00Z (message 1)
      No path: messages 1, 2, 3
      Text (messages 1, 3):
        | Shelter open, 150 beds.
        | end
      Differing text (message 2):
        | Shelter open, 15 beds.
        | end
      Not read: map.gif (messages 1, 2, 3)

    3 messages: 3 copies of 1 bulletin, 0 unreadable
    """
  expect_report(mails(["\n{many}", "\n{few}", encoded("{many}\n", :base64)]), report)
}

test "a hop log that's cut off is unreadable, even at its first line" with scenarios {
  first = "M3C)865H@=7-E9`I+,4%\"0R!U<V5D\"E<S45)3('5S960*2T(Q1$5&('5S960*"
  second = "*5S%'5R!U<V5D\"@``"
  (noisy_first, noisy_second) = (first.replace("3C", "3c"), second.replace("5S", "5s"))
  rests = ["{noisy_first}\n{second}", "{first}\n{noisy_second}"].map(
    lines => "X-Gateway-Trace: K1ABC*\n\nShelter open.\nbegin 644 hops.log\n{lines}\n`\nend"
  )
  report = """
    Bulletin 42 from W1AW: 2 copies
      Earliest arrival: 2027-01-05T15:00:00Z (message 1)
      Paths:
        unconfirmed  K1ABC* (messages 1, 2)
      Unreadable hop log: messages 1, 2
      No text has more copies than every other.
      Differing text (message 1):
        | Shelter open.
        | begin 644 hops.log
        | {noisy_first}
        | {second}
        | `
        | end
      Differing text (message 2):
        | Shelter open.
        | {noisy_second}
        | `
        | end

    2 messages: 2 copies of 1 bulletin, 0 unreadable
    """
  expect_report(mails(rests), report, exit_code: 1)
}

test "real files are taken out of a body, and words that look like one stay" with scenarios {
  meals = "Meals:\nbegin 0600 UTC\n150 MEALS\nend"
  stripped_log = "begin 644 hops.log\n:2S%!0D,@=7-E9 I7241%,BTQ('5N=7-E9 H\n\nend"
  contents = mails([
    "\n{meals}\n{stripped_log}\n73",
    "\nbegin 644 sign.txt\n\"-S,`\n`\nend\n{meals}",
    multipart("alternative", [
      "Content-Type: text/plain\n\nbegin 644 map.gif\n&1TE&.#EA\n`\nend",
      "Content-Type: text/html\n\n<p>Shelter open.</p>",
    ]),
  ])
  report = """
    Bulletin 42 from W1AW: 3 copies
      Earliest arrival: 2027-01-05T15:00:00Z (message 1)
      Paths:
        confirmed    K1ABC*,WIDE2-1 (message 1)
      No path: messages 2, 3
      Text (messages 1, 2):
        | Meals:
        | begin 0600 UTC
        | 150 MEALS
        | end
        | 73
      Differing text (message 3):
        | <p>Shelter open.</p>
      Not read: map.gif (message 3)

    3 messages: 3 copies of 1 bulletin, 0 unreadable
    """
  expect_report(contents, report)
}
