// bulletin-audit [--bbs] [--brief] MAILBOX
//
// Reads an mbox export of relayed radio bulletins, and prints one merged record for each bulletin.
import cli
import io
import system
import ./mailbox
import ./report

// Merges the copies of each radio bulletin in an mbox file, and shows the routes that they took.
// Exits with 1 if part of the mail was unreadable, and with 2 if the mailbox itself was.
data Options {
  mailbox: cli.FileOrDash,  // the mbox file, or - for standard input
  bbs: Bool,                // read the R: lines that packet bulletin boards add above a text
  brief: Bool,              // leave unused aliases, such as WIDE2-1, out of the paths listed
}

Options is cli.Cli { mailbox as "MAILBOX" }

fn report_error(exit_code: u8, message: Str) -> u8 {
  io.report(exit_code, "bulletin-audit: {system.unquoted_line(message)}")
}

fn main() -> u8 {
  options = cli.read<Options>("bulletin-audit") catch e { return cli.report(e) }
  audit = {
    var input = io.reader_or_stdin(options.mailbox.path())
    mailbox.read(() => input.next(), reads_blocks: options.bbs)
  } catch e {
    return report_error(2, "{e}")
  }

  io.with_stdout(add => report.write(audit, add, is_brief: options.brief)) catch e {
    return report_error(3, "the report is incomplete: {e}")
  }

  if audit.is_complete() { 0 } else { 1 }
}
