// The whole report and the exit code, compared with a plain model on generated mailboxes.
import server/scenarios
import ../main { expect_report, with_bbs }
import ../model

fn expect_model(opening: model.Opening, mails: [model.Sent?], has_crlf: Bool, args: Str) {
  contents =
    (opening.text + model.mailbox_of(mails)).replace("\n", if has_crlf { "\r\n" } else { "\n" })
  for (option, is_brief) in [("", false), (" --brief", true)] {
    report = model.report_of(mails, is_brief).trim_suffix("\n")
    expect_report(contents, report, model.exit_code_of(mails), args + option)
  }
}

test "the report matches a plain model, with and without --brief" (
  opening: model.Opening,
  mails: List<model.Sent?>,
  has_crlf: Bool,
) with scenarios {
  block = model.Block { lines: [], is_damaged: false }
  without_blocks = mails.map(mail => mail.map(sent => model.Sent { ..sent, block }))
  expect_model(opening, without_blocks, has_crlf, "net.mbox")
}

test "with --bbs, the report on copies with blocks matches a plain model" (
  opening: model.Opening,
  mails: List<model.Sent?>,
  has_crlf: Bool,
) with scenarios {
  expect_model(opening, mails, has_crlf, with_bbs)
}
