import ./report { report_on }
import ./samples { multipart }

const id_header = "X-Bulletin-Number: 42\nX-Origin-Station: W1AW\n"

// Reads a message that has a bulletin's id and then `rest`.
pub fn copy_of(rest: Str, received_at: Moment? = none, reads_blocks: Bool = false) -> BulletinCopy {
  match read(concat([id_header, rest]), received_at, 1, reads_blocks) {
    :readable(found) => found
    :unreadable(message) => fail message.reason
  }
}

test "a message is unreadable if a hop that voids its path could be missing" {
  header = "Content-Type: multipart/mixed; boundary=b\n\n"
  rest = each(
    "X-Gateway-Trace: A\n,B*\nTo: a@b\n\nHi\n",
    "{header}--b\n\nHi\n--b--\n--b\nContent-Type: text/x-hop-log\n\nA unused\nB used\n--b--\n",
    "{header}--c\n\nHi\n--c--\n",
    "Content-Type: message/partial; id=1; number=1\n\nHi\n",
    header + "--b\n\n".repeat(10_001) + "--b--\n",
  )
  expect copy_of(rest) fails Reason.malformed
}

test "a damaged message is unreadable" {
  expect copy_of(
    "Content-Type: multipart/mixed; boundary=b\n\n--b\n\nCut sh"
  ) fails Reason.malformed
  expect copy_of("Content-Transfer-Encoding: rot13\n\nUv\n") fails Reason.undecodable
  expect copy_of("Content-Transfer-Encoding: base64\n\nSG!k*\n") fails Reason.undecodable
}

test "an attached message with a malformed header still makes its copy unreadable" {
  rest = multipart("mixed", ["\nHi", "Content-Type: message/rfc822\n\n{each("15 beds", " \n")}"])
  expect report_on(rest).ends_with("1 unreadable\n")
}

test "an unreadable message keeps its subject" {
  expect read("Subject: Lunch?\n\nNoon.\n", none, 3)
    == :unreadable(Unreadable { position: 3, subject: "Lunch?", reason: :unidentified })
}
