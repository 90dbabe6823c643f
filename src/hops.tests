import ./contents
import ./samples { file, multipart, path_of, punctuation_marks }

fn evidence_of(message: Str) -> Evidence {
  (root, _) = mime.parse(message, mime.Limits {})
  contents.read(root, "W1AW", reads_blocks: false).evidence
}

test "a trace lists hops, and stars the used ones" {
  expect evidence_of("x-gateway-trace: k1abc-7*,\n W1GW.#CT.USA* ,WIDE2-1\n\n")
    == Evidence { paths: [path_of("K1ABC-7* W1GW.#CT.USA* WIDE2-1")] }
}

test "a call may have a slash or an underscore" {
  expect evidence_of("X-Gateway-Trace: W1AW/4*,NET_2\n\n").paths == [path_of("W1AW/4* NET_2")]
}

test "several trace headers are one path, from the bottom up" {
  expect evidence_of("X-Gateway-Trace: C*,D\nTo: a@b\nX-Gateway-Trace: A*,B\n\n")
    == Evidence { paths: [path_of("A* B C* D")] }
}

test "a missing or empty trace gives no path" {
  expect evidence_of(each("To: a@b\n\n", "X-Gateway-Trace: \n\n")) == Evidence {}
}

test "no path is made from what's left of a damaged trace" {
  value = each("A*,,B*", "A*,", "A* B*", "A**", "*", "-", "A*,B?", "A*,É*")
  expect evidence_of("X-Gateway-Trace: C*\nX-Gateway-Trace: {value}\n\n")
    == Evidence { damage: [:trace] }
}

const stamps = """
  Received: from gw by mail.example.org with ESMTP (not with AX25); 5 Jan 2027 14:09 +0000
  Received: from K1ABC (heard by N2XYZ) BY w1gw
   WITH ax.25; 5 Jan 2027 14:05 +0000
  Received: from W1AW by K1ABC with AX25
  """

test "Received headers from radio hops stand in for a missing trace" {
  expect evidence_of("{stamps}\n\n") == Evidence { paths: [path_of("K1ABC* W1GW*")] }
  expect evidence_of("{stamps}\nX-Gateway-Trace: A,B*\n\n") == Evidence { paths: [path_of("A B*")] }
}

test "every radio hop is on the path, however many there are" {
  headers = "Received: by D with AX25\n{stamps}\nReceived: by A with AX25\n\n"
  expect evidence_of(headers) == Evidence { paths: [path_of("A* K1ABC* W1GW* D*")] }
}

test "they don't cover for a damaged trace, and can be damaged themselves" {
  header = each(
    "X-Gateway-Trace: ?",
    "Received: from A with AX25",
    "Received: by with AX25",
    "Received: with AX25 by; 5 Jan",
  )
  expect evidence_of("{stamps}\n{header}\n\n") == Evidence { damage: [:trace] }
}

test "a radio hop whose header is flawed isn't left out of the path" {
  headers = "Received: by C with AX25\nReceived: @\nReceived: by A with AX25\n\n"
  expect evidence_of(headers.replace("@", each("from A; by B with AX25", "by B with AX25, 5 Jan")))
    == Evidence { paths: [path_of("A* B* C*")] }
  expect evidence_of(headers.replace("@", "from A (relay by B with AX25"))
    == Evidence { damage: [:trace] }
}

test "stray or lost punctuation in a radio header gives the right path or a damaged trace" {
  pieces = "from |A| |(|relay |(|via 2m|)|)| |by| |B| |with| |AX25|;| 5 Jan".split('|').list()
  at = each(0..pieces.size)
  piece = "{each("(", ")", ";", ",", "\\", "\"")}{pieces[at]}"
  flawed = if pieces[at] is "(" | ")" | ";" { each(piece, "") } else { piece }
  stamp = pieces[..at].join("") + flawed + pieces[at + 1..].join("")
  found = evidence_of("Received: by C with AX25\nReceived: {stamp}\nReceived: by A with AX25\n\n")
  expect found == Evidence { paths: [path_of("A* B* C*")] }
    or found == Evidence { damage: [:trace] }
}

test "a comment between the radio's words doesn't hide it in an unclosed comment" {
  expect evidence_of("Received: from A (relay by B with (2m) AX25\n\n")
    == Evidence { damage: [:trace] }
}

test "a header is one radio hop, under the same rules, however it names the radio" {
  radio = each(
    "with AX25",
    "via AX25",
    "VIA\n ax.25",
    "via (2m) AX25",
    "via AX25 with AX25",
    "via AX25 with ESMTP",
    "via TCP with AX25",
  )
  all_three = Evidence { paths: [path_of("A* B* C*")] }
  just_two = Evidence { paths: [path_of("A* C*")] }
  damaged = Evidence { damage: [:trace] }
  (stamp, expected) = each(
    ("by B {radio}; 5 Jan", all_three),
    ("{radio} by B", all_three),
    ("from A; by B {radio}, 5 Jan", all_three),
    ("by B (not {radio})", just_two),
    ("by B {radio.replace("25", "26")}", just_two),
    ("by B {radio.replace("25", "250")}", damaged),
    ("from A {radio}", damaged),
    ("by {radio}", damaged),
    ("from A (relay by B {radio}", damaged),
  )
  headers = "Received: by C {radio}\nReceived: {stamp}\nReceived: by A with AX25\n"
  expect evidence_of("{headers}\n") == expected
  expect evidence_of("{headers}X-Gateway-Trace: T*\n\n") == Evidence { paths: [path_of("T*")] }
}

// The evidence from three Received headers, of which this is the middle one.
fn evidence_around(stamp: Str) -> Evidence {
  evidence_of("Received: by C with AX25\nReceived: {stamp}\nReceived: by A with AX25\n\n")
}

test "any punctuation around AX25 is ignored, unless it opens a comment that's never closed" {
  (before, after) = (each(punctuation_marks + [""]), each(punctuation_marks + [""]))
  is_unclosed = before == "(" and after != ")"
  expected = if is_unclosed {
    Evidence { damage: [:trace] }
  } else {
    Evidence { paths: [path_of("A* B* C*")] }
  }

  for radio in ["with {before}AX25{after}", "via {before} ax.25 {after}"] {
    expect evidence_around("by B {radio} id 1; 5 Jan") == expected
  }

  if before != "" {
    expect evidence_around("by B with{before}AX25{after}") == expected
  }
}

test "whatever is joined to AX25, the route is never confirmed without its hop" {
  joint = each(punctuation_marks + [""])
  more = each("1200", "UI", "é", "\u{fffd}")
  is_after = each(true, false)
  radio = if is_after { "AX25{joint}{more}" } else { "{more}{joint}AX.25" }

  // These marks end a word of the header, so what's beyond them isn't joined on.
  if joint is ";" | "," | "(" | ")" | "\"" | "\\" {
    if is_after {
      expect evidence_around("by B with {radio}").paths == [path_of("A* B* C*")]
    }
  } else {
    expect evidence_around("by B {each("with", "via")} {radio}") == Evidence { damage: [:trace] }
  }
}

test "AX25 names no radio hop unless it follows with or via" {
  stamp =
    each("by B with ESMTP (AX25)", "by ax25.example.org with ESMTP", "by B with ESMTP id AX25")
  expect evidence_around(stamp) == Evidence { paths: [path_of("A* C*")] }
}

// A message with a trace and a body, and then these parts.
fn with_parts(attached: [Str]) -> Text {
  "X-Gateway-Trace: T*\n{multipart("mixed", ["\nHi"] + attached)}\n"
}

const log_header = "Content-Type: text/x-hop-log\n"

test "a hop log is known by its type or its name" {
  header = each(
    "Content-Type: Text/X-Hop-Log",
    "Content-Disposition: attachment; filename=HOPS.LOG",
    "Content-Disposition: inline; filename=hop-log.txt",
    "Content-Disposition: attachment; filename=hoplog.txt",
    "Content-Disposition: attachment; filename=42.hop_log",
    "Content-Type: application/octet-stream; name=42.hops",
  )
  expect evidence_of(with_parts(["{header}\n\nA used"])).paths == [path_of("T*"), path_of("A*")]
}

test "a name's words make it a hop log, whatever is between them" {
  // These are the words of each name, and whether they make it a hop log.
  (words, is_log) = each(
    ("hops", true),
    ("net HOPS txt", true),
    ("HopLog txt", true),
    ("hop log", true),
    ("hop Hop LOG txt", true),
    ("workshops txt", false),
    ("hopscotch", false),
    ("hoplogs", false),
    ("shop log", false),
    ("last hop", false),
    ("hop logo", false),
    ("log hop", false),
    ("hop two log", false),
  )
  gap = each(".", "-", "_", " ", "42", "-7.", "é", "\u{1b}")
  name = each("", gap) + words.replace(" ", gap) + each("", gap)
  part = file(each("text/plain", "application/octet-stream"), name, "A unused\nT used")
  found = evidence_of(with_parts([part]))
  expect found.paths.has(path_of("A T*")) == is_log and found.is_sound() != is_log
}

test "a folder's name doesn't make a file a hop log" {
  part = file("text/plain", "hops/notes.txt", "A used")
  expect evidence_of(with_parts([part])) == Evidence { paths: [path_of("T*")] }
}

test "other attachments aren't hop logs" {
  part = each(
    "Content-Disposition: attachment; filename=shops.txt\n\nA used",
    "Content-Type: message/rfc822\n\nX-Gateway-Trace: B*\n{log_header}\nA used",
  )
  expect evidence_of(with_parts([part])) == Evidence { paths: [path_of("T*")] }
}

test "a hop log has a hop on each line, however it's sent" {
  part = each(
    "{log_header}\n\u{feff}# Log\r\n\r\n a USED 14:02Z\r\nB\tunused\r\n",
    "{log_header}\nA used\rB unused",
    "{log_header}Content-Transfer-Encoding: base64\n\nQSB1c2VkCkIgdW51c2VkCg==",
    multipart("mixed", ["{log_header}\nA used\nB unused"]),
    "\nbegin 644 hops.log\n002!U<V5D\"D(@=6YU<V5D\"@``\n`\nend\n",
  )
  expect evidence_of(with_parts([part])) == Evidence { paths: [path_of("T*"), path_of("A* B")] }
}

test "each hop log is a path of its own" {
  logs = ["{log_header}\nA unused", "{log_header}\n# Empty", "{log_header}\nB used"]
  expect evidence_of(with_parts(logs)).paths == [path_of("T*"), path_of("A"), path_of("B*")]
}

test "the last of many hop logs can still stop a copy from confirming its path" {
  agreeing = "{log_header}\nT used"
  last = log_header + each("\nA unused\nT used", "\nA used", "\nT usd")
  expect evidence_of(with_parts(List.filled(20, agreeing[..]))).is_sound()
  expect not evidence_of(with_parts(List.filled(20, agreeing[..]) + [last[..]])).is_sound()
}

test "no path is made from what's left of a damaged hop log" {
  rest = each(
    "\nA used\nB",
    "\nA used\nB usd",
    "\nA used\nB* unused",
    "Content-Transfer-Encoding: base64\n\nQSB1!c2Vk*Cg==",
  )
  expect evidence_of(with_parts([log_header + rest]))
    == Evidence { paths: [path_of("T*")], damage: [:hop_log] }
}
