// These tests run the real main on a simulated machine. Those here are about its arguments and its
// streams. Those about its report are in command/, with a file for each subject.
import server/scenarios { CommandResult, run_command, start_command }
import ./model

// A message as a mailbox stores it. `rest` is what's below its subject, and so begins with more of
// its header. `at` is the time on its separator line.
pub fn mail(rest: Str, subject: Str = "Bulletin 42 de W1AW", at: Str = "15:00") -> Text {
  "From gw@example.org Tue Jan  5 {at}:00 2027\nSubject: {subject}\n{rest}\n\n"
}

pub fn mails(rests: [Text]) -> Text { rests.map(rest => mail(rest)).join("") }

pub const trace_header = "X-Gateway-Trace: K1ABC*,N2XYZ*\n"
pub const shelter = "Content-Type: text/plain\n\nShelter open."

pub const two_boards =
  "R:270105/1455Z @:N2XYZ.#NY.USA.NOAM #:123 [Albany]\nR:270105/1410Z 4471@K1ABC.#CT.USA.NOAM\n"

pub const with_bbs = "--bbs net.mbox"
pub const with_brief = "--brief net.mbox"

pub fn with_mailbox(contents: Str, scene: fn()) {
  scenarios.run(main, autostart: false, files: [("net.mbox", contents)], scene)
}

pub fn expect_report(contents: Str, report: Str, exit_code: Int = 0, args: Str = "net.mbox") {
  with_mailbox(contents, () => {
    expect run_command(args) == CommandResult { stdout: "{report}\n", exit_code }
  })
}

const example_mailbox: [u8] = embed "../examples/net.mbox"
const example_report: [u8] = embed "../examples/net.report"

test "the example in README.md" with scenarios {
  expect_report(example_mailbox.utf8_lossy(), example_report.utf8_lossy().trim_end(), exit_code: 1)
}

fn expect_model(opening: model.Opening, mails: [model.Sent?], has_crlf: Bool, args: Str) {
  contents =
    (opening.text + model.mailbox_of(mails)).replace("\n", if has_crlf { "\r\n" } else { "\n" })
  for (option, is_brief) in [("", false), (" --brief", true)] {
    report = model.report_of(mails, is_brief).trim_suffix("\n")
    expect_report(contents, report, model.exit_code_of(mails), args + option)
  }
}

test "the report matches a plain model, with and without --brief" (
  opening: model.Opening,
  mails: List<model.Sent?>,
  has_crlf: Bool,
) with scenarios {
  block = model.Block { lines: [], is_damaged: false }
  without_blocks = mails.map(mail => mail.map(sent => model.Sent { ..sent, block }))
  expect_model(opening, without_blocks, has_crlf, "net.mbox")
}

test "with --bbs, the report on copies with blocks matches the model too" (
  opening: model.Opening,
  mails: List<model.Sent?>,
  has_crlf: Bool,
) with scenarios {
  expect_model(opening, mails, has_crlf, with_bbs)
}

test "an empty mailbox has no bulletins" with scenarios {
  expect_report("", "0 messages: 0 copies of 0 bulletins, 0 unreadable")
}

test "a Content-Length can't hide the next message" with scenarios {
  hidden = mail("\nHidden", "Bulletin 2 de W1AW")
  size = "Hi\n\n".size + hidden.size - each(0, 1)
  with_mailbox(mail("Content-Length: {size}\n\nHi", "Bulletin 1 de W1AW") + hidden, () => {
    expect run_command("net.mbox").stdout.contains("2 messages: 2 copies of 2 bulletins")
  })
}

test "a message whose separator has no date isn't taken for part of the one before" with scenarios {
  contents = mail("\nHi", "Bulletin 1 de W1AW")
    + "From MAILER-DAEMON\nSubject: Bulletin 1 de W1AW\nX-Gateway-Trace: A*\n\nHi\n\n"
    + "From root\nSubject: Lunch?\n\nNoon.\n"
  report = """
    Bulletin 1 from W1AW: 2 copies
      Earliest arrival: 2027-01-05T15:00:00Z (message 1)
      No arrival time: message 2
      Paths:
        confirmed    A* (message 2)
      No path: message 1
      Text (messages 1, 2):
        | Hi

    Unreadable messages:
      message 3 "Lunch?": it doesn't give both a bulletin number and an originating station

    3 messages: 2 copies of 1 bulletin, 1 unreadable
    """
  expect_report(contents, report, exit_code: 1)
}

test "exports that each begin with a byte order mark can be joined" with scenarios {
  exports = [
    mail("{trace_header}\nShelter open.", at: "14:05"),
    mail("X-Gateway-Trace: KB1DEF*\n\nShelter open.", at: "14:10"),
    "From MAILER-DAEMON\nSubject: Bulletin 42 de W1AW\nX-Gateway-Trace: W3QRS*\n\nShelter open.\n\n",
  ]
  report = """
    Bulletin 42 from W1AW: 3 copies
      Earliest arrival: 2027-01-05T14:05:00Z (message 1)
      No arrival time: message 3
      Paths:
        confirmed    K1ABC*,N2XYZ* (message 1)
        confirmed    KB1DEF* (message 2)
        confirmed    W3QRS* (message 3)
      Text (messages 1, 2, 3):
        | Shelter open.

    3 messages: 3 copies of 1 bulletin, 0 unreadable
    """
  expect_report(exports.map(contents => "\u{feff}{contents}").join(""), report)
}

test "a dash reads standard input" with scenarios {
  contents = mail("\nHi", "Bulletin 1 de W1AW")
  with_mailbox(contents, () => {
    expect run_command("-", input: contents) == run_command("net.mbox")
  })
}

test "a mailbox that can't be read gives 2, and no report" with scenarios {
  with_mailbox("Subject: Bulletin 1 de W1AW\n\nHi\n", () => {
    expect run_command("x")
      == CommandResult { exit_code: 2, stderr: "bulletin-audit: \"x\": no such file or folder\n" }
    expect run_command("net.mbox") == CommandResult {
      exit_code: 2,
      stderr: "bulletin-audit: the file isn't an mbox, because it doesn't begin with a From line "
        + "that ends in LF or CR LF\n",
    }

    expect run_command("").exit_code == 2
  })
}

test "a reader that goes away ends the tool with 141" with scenarios {
  with_mailbox("", () => {
    process = start_command("net.mbox")
    process.close_output()
    expect process.wait_for_exit(1m) == 141
  })
}
