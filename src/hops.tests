import ./contents
import ./samples { file, multipart, path_of }

pub fn evidence_of(message: Str) -> Evidence {
  (root, _) = mime.parse(message, mime.Limits {})
  contents.read(root, "W1AW", reads_blocks: false).evidence
}

test "a trace lists hops, and stars the used ones" {
  expect evidence_of("x-gateway-trace: k1abc-7*,\n W1GW.#CT.USA* ,WIDE2-1\n\n")
    == Evidence { paths: [path_of("K1ABC-7* W1GW.#CT.USA* WIDE2-1")] }
}

test "a call may have a slash or an underscore" {
  expect evidence_of("X-Gateway-Trace: W1AW/4*,NET_2\n\n").paths == [path_of("W1AW/4* NET_2")]
}

test "several trace headers are one path, from the bottom up" {
  expect evidence_of("X-Gateway-Trace: C*,D\nTo: a@b\nX-Gateway-Trace: A*,B\n\n")
    == Evidence { paths: [path_of("A* B C* D")] }
}

test "a missing or empty trace gives no path" {
  expect evidence_of(each("To: a@b\n\n", "X-Gateway-Trace: \n\n")) == Evidence {}
}

test "no path is made from what's left of a damaged trace" {
  value = each("A*,,B*", "A*,", "A* B*", "A**", "*", "-", "A*,B?", "A*,É*")
  expect evidence_of("X-Gateway-Trace: C*\nX-Gateway-Trace: {value}\n\n")
    == Evidence { damage: [:trace] }
}

// A message with a trace and a body, and then these parts.
fn with_parts(attached: [Str]) -> Text {
  "X-Gateway-Trace: T*\n{multipart("mixed", ["\nHi"] + attached)}\n"
}

const log_header = "Content-Type: text/x-hop-log\n"

test "a hop log is known by its type or its name" {
  header = each(
    "Content-Type: Text/X-Hop-Log",
    "Content-Disposition: attachment; filename=HOPS.LOG",
    "Content-Disposition: inline; filename=hop-log.txt",
    "Content-Disposition: attachment; filename=hoplog.txt",
    "Content-Disposition: attachment; filename=42.hop_log",
    "Content-Type: application/octet-stream; name=42.hops",
  )
  expect evidence_of(with_parts(["{header}\n\nA used"])).paths == [path_of("T*"), path_of("A*")]
}

test "a name's words make it a hop log, whatever is between them" {
  // These are the words of each name, and whether they make it a hop log.
  (words, is_log) = each(
    ("hops", true),
    ("net HOPS txt", true),
    ("HopLog txt", true),
    ("hop log", true),
    ("hop Hop LOG txt", true),
    ("workshops txt", false),
    ("hopscotch", false),
    ("hoplogs", false),
    ("shop log", false),
    ("last hop", false),
    ("hop logo", false),
    ("log hop", false),
    ("hop two log", false),
  )
  gap = each(".", "-", "_", " ", "42", "-7.", "é", "\u{1b}")
  name = each("", gap) + words.replace(" ", gap) + each("", gap)
  part = file(each("text/plain", "application/octet-stream"), name, "A unused\nT used")
  found = evidence_of(with_parts([part]))
  expect found.paths.has(path_of("A T*")) == is_log and found.is_sound() != is_log
}

test "a folder's name doesn't make a file a hop log" {
  part = file("text/plain", "hops/notes.txt", "A used")
  expect evidence_of(with_parts([part])) == Evidence { paths: [path_of("T*")] }
}

test "shops.txt is no hop log, and nor is a log inside an attached message" {
  part = each(
    "Content-Disposition: attachment; filename=shops.txt\n\nA used",
    "Content-Type: message/rfc822\n\nX-Gateway-Trace: B*\n{log_header}\nA used",
  )
  expect evidence_of(with_parts([part])) == Evidence { paths: [path_of("T*")] }
}

test "a hop log has a hop on each line, however it's sent" {
  part = each(
    "{log_header}\n\u{feff}# Log\r\n\r\n a USED 14:02Z\r\nB\tunused\r\n",
    "{log_header}\nA used\rB unused",
    "{log_header}Content-Transfer-Encoding: base64\n\nQSB1c2VkCkIgdW51c2VkCg==",
    multipart("mixed", ["{log_header}\nA used\nB unused"]),
    "\nbegin 644 hops.log\n002!U<V5D\"D(@=6YU<V5D\"@``\n`\nend\n",
  )
  expect evidence_of(with_parts([part])) == Evidence { paths: [path_of("T*"), path_of("A* B")] }
}

test "each hop log is a path of its own" {
  logs = ["{log_header}\nA unused", "{log_header}\n# Empty", "{log_header}\nB used"]
  expect evidence_of(with_parts(logs)).paths == [path_of("T*"), path_of("A"), path_of("B*")]
}

test "the last of many hop logs can still stop a copy from confirming its path" {
  agreeing = "{log_header}\nT used"
  last = log_header + each("\nA unused\nT used", "\nA used", "\nT usd")
  expect evidence_of(with_parts(List.filled(20, agreeing[..]))).is_sound()
  expect not evidence_of(with_parts(List.filled(20, agreeing[..]) + [last[..]])).is_sound()
}

test "no path is made from what's left of a damaged hop log" {
  rest = each(
    "\nA used\nB",
    "\nA used\nB usd",
    "\nA used\nB* unused",
    "Content-Transfer-Encoding: base64\n\nQSB1!c2Vk*Cg==",
  )
  expect evidence_of(with_parts([log_header + rest]))
    == Evidence { paths: [path_of("T*")], damage: [:hop_log] }
}
