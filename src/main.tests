// These tests run the real main on a simulated machine. Those here are about its arguments and its
// streams. Those about its report are in command/, with a file for each subject.
import server/scenarios { CommandResult, run_command, start_command }

// A message as a mailbox stores it. `rest` is what's below its subject, and so begins with more of
// its header. `at` is the time on its separator line.
pub fn mail(rest: Str, subject: Str = "Bulletin 42 de W1AW", at: Str = "15:00") -> Text {
  "From gw@example.org Tue Jan  5 {at}:00 2027\nSubject: {subject}\n{rest}\n\n"
}

pub fn mails(rests: [Text]) -> Text { rests.map(rest => mail(rest)).join("") }

pub const trace_header = "X-Gateway-Trace: K1ABC*,N2XYZ*\n"
pub const shelter = "Content-Type: text/plain\n\nShelter open."

pub const two_boards =
  "R:270105/1455Z @:N2XYZ.#NY.USA.NOAM #:123 [Albany]\nR:270105/1410Z 4471@K1ABC.#CT.USA.NOAM\n"

pub const with_bbs = "--bbs net.mbox"
pub const with_brief = "--brief net.mbox"

pub fn with_mailbox(contents: Str, scene: fn()) {
  scenarios.run(main, autostart: false, files: [("net.mbox", contents)], scene)
}

pub fn expect_report(contents: Str, report: Str, exit_code: Int = 0, args: Str = "net.mbox") {
  with_mailbox(contents, () => {
    expect run_command(args) == CommandResult { stdout: "{report}\n", exit_code }
  })
}

const examples = embed "../examples/"

fn example(name: Str) -> Text {
  (_, contents) = examples.first_where(file => file.0 == name) else panic("no such example")
  contents.utf8_lossy()
}

test "each example in README.md gives the report that's shown" with scenarios {
  (name, args, exit_code) =
    each(("net", "net.mbox", 1), ("aliases", with_brief, 0), ("boards", with_bbs, 0))
  expect_report(example("{name}.mbox"), example("{name}.report").trim_end(), exit_code, args)
}

test "a dash reads standard input" with scenarios {
  contents = mail("\nHi", "Bulletin 1 de W1AW")
  with_mailbox(contents, () => {
    expect run_command("-", input: contents) == run_command("net.mbox")
  })
}

test "a mailbox that can't be read gives 2, and no report" with scenarios {
  with_mailbox("Subject: Bulletin 1 de W1AW\n\nHi\n", () => {
    expect run_command("x")
      == CommandResult { exit_code: 2, stderr: "bulletin-audit: \"x\": no such file or folder\n" }
    expect run_command("net.mbox") == CommandResult {
      exit_code: 2,
      stderr: "bulletin-audit: the file isn't an mbox, because it doesn't begin with a From line "
        + "that ends in LF or CR LF\n",
    }

    expect run_command("").exit_code == 2
  })
}

test "a reader that goes away ends the tool with 141" with scenarios {
  with_mailbox("", () => {
    process = start_command("net.mbox")
    process.close_output()
    expect process.wait_for_exit(1m) == 141
  })
}
