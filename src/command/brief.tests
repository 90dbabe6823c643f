// How --brief lists paths.
import server/scenarios { CommandResult, run_command }
import ../main { expect_report, mail, mails, two_boards, with_bbs, with_brief, with_mailbox }
import ../model
import ../samples { multipart }

const beds = "\nShelter open, 150 beds."

fn traced(hops: Str) -> Text { "X-Gateway-Trace: {hops}\n{beds}" }

// The report on `count` copies that differ only in their routes, which `lines` are about.
fn report_listing(count: Int, lines: [Str]) -> Text {
  """
    Bulletin 42 from W1AW: {count} copies
      Earliest arrival: 2027-01-05T15:00:00Z (message 1)
      Paths:
    {lines.join("\n")}
      Text (messages {List.filled_by(count, at => "{at + 1}").join(", ")}):
        | Shelter open, 150 beds.

    {count} messages: {count} copies of 1 bulletin, 0 unreadable
    """
}

test "paths that differ only in unused aliases share a line, but only with --brief" with scenarios {
  traces = ["K1ABC*,WIDE2-1", "K1ABC*,N2XYZ*", "K1ABC*", "k1abc*,wide1-1,Wide2-2"]
  contents = mails(traces.map(traced))
  (args, report) = each(
    (
      with_brief,
      report_listing(4, [
        "    confirmed    K1ABC* (messages 1, 3, 4)",
        "    confirmed    K1ABC*,N2XYZ* (message 2)",
      ]),
    ),
    (
      "net.mbox",
      report_listing(4, [
        "    confirmed    K1ABC*,WIDE2-1 (message 1)",
        "    confirmed    K1ABC*,N2XYZ* (message 2)",
        "    confirmed    K1ABC* (message 3)",
        "    confirmed    K1ABC*,WIDE1-1,WIDE2-2 (message 4)",
      ]),
    ),
  )
  expect_report(contents, report, args: args)
}

test "--brief keeps a used alias, and an unused hop that isn't one" with scenarios {
  traces = [
    "K1ABC*,RELAY,WIDE,TRACE3-3,WIDE2",
    "K1ABC*,WIDE1*,WIDE2-1",
    "K1ABC*,WIDE2-1,W3QRS",
    "K1ABC*,WIDE2-15,WIDE22,WIDEN",
    "K1ABC*,W3QRS,RELAY-1",
  ]
  contents = mails(traces.map(traced))
  report = report_listing(5, [
    "    confirmed    K1ABC* (message 1)",
    "    confirmed    K1ABC*,WIDE1* (message 2)",
    "    confirmed    K1ABC*,W3QRS (messages 3, 5)",
    "    confirmed    K1ABC*,WIDE2-15,WIDE22,WIDEN (message 4)",
  ])
  expect_report(contents, report, args: with_brief)
}

test "a path of only unused aliases is direct, which isn't the same as no path" with scenarios {
  contents = mails([traced("WIDE1-1,WIDE2-2"), beds, traced("DIRECT,WIDE2-1"), traced("WIDE2-1")])
  report = report_listing(4, [
    "    confirmed    direct (messages 1, 4)",
    "    confirmed    DIRECT (message 3)",
    "  No path: message 2",
  ])
  with_mailbox("", () => {
    expect run_command("--brief -", input: contents) == CommandResult { stdout: "{report}\n" }
  })
}

test "--brief never puts a void path on a confirmed line" with scenarios {
  traces = [
    "WIDE1-1,K1ABC*",
    "K1ABC*",
    "WIDE1-1,K1ABC*,WIDE2-1",
    "W3QRS,WIDE1-1,K1ABC*",
    "W3QRS,K1ABC*,RELAY",
  ]
  contents = mails(traces.map(traced))
  report = report_listing(5, [
    "    void         WIDE1-1,K1ABC* (messages 1, 3)",
    "    confirmed    K1ABC* (message 2)",
    "    void         W3QRS,K1ABC* (messages 4, 5)",
  ])
  expect_report(contents, report, args: with_brief)
}

test "a shared line is confirmed if any of its paths was, and damage is still named"
    with scenarios {
  contents = [
    ("K1ABC*,WIDE2-1", "K1ABC maybe"),
    ("N2XYZ*,WIDE2-2", "WIDE2-2 unused"),
    ("K1ABC*", "K1ABC used\nWIDE1-1 unused"),
  ].map(((hops, log)) => {
    parts = multipart("mixed", [
      "Content-Type: text/plain\n{beds}",
      "Content-Type: text/x-hop-log\n\n{log}",
    ])
    mail("X-Gateway-Trace: {hops}\n{parts}")
  })

  report = report_listing(3, [
    "    confirmed    K1ABC* (messages 1, 3)",
    "    unconfirmed  N2XYZ* (message 2)",
    "    unconfirmed  direct (message 2)",
    "  Unreadable hop log: message 1",
    "  Paths that disagree: message 2",
  ])
  expect_report(contents.join(""), report, exit_code: 1, args: with_brief)
}

test "--brief and --bbs go together, in either order" with scenarios {
  contents = mail("X-Gateway-Trace: K1ABC*,N2XYZ*,WIDE2-1\n\n{two_boards}{beds}")
    + mail(traced("K1ABC*,N2XYZ*,RELAY"))
  report = report_listing(2, [
    "    confirmed    K1ABC*,N2XYZ* (messages 1, 2)",
    "  Slowest leg: K1ABC to N2XYZ, 45 min (message 1)",
  ])
  expect_report(contents, report, args: each("--brief {with_bbs}", "--bbs {with_brief}"))
}

fn without_path_lines(report: Str) -> List<Str> {
  report.lines().filter(line => {
    not ["confirmed", "unconfirmed", "void"].any(standing => line.starts_with("    {standing} "))
  })
}

test "--brief changes only the lines that list paths" (mails: List<model.Sent?>, has_bbs: Bool)
    with scenarios {
  args = if has_bbs { with_bbs } else { "net.mbox" }
  with_mailbox(model.mailbox_of(mails), () => {
    (whole, brief) = (run_command(args), run_command("--brief {args}"))
    expect without_path_lines(brief.stdout) == without_path_lines(whole.stdout)
    expect brief.exit_code == whole.exit_code and brief.stderr == whole.stderr
  })
}
