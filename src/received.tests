import time
import ./hops { evidence_of }
import ./message { copy_of }
import ./relay { Evidence }
import ./samples { path_of, punctuation_marks }

const stored_at = Moment.epoch() + 48h

test "the arrival is the last delivery, in UTC" {
  top = each(
    "by home; Tue, 5 Jan 2027 09:30:00 -0500",
    "from gw (a; b (c\\))) by home;\n\t5 Jan 2027 14:30 GMT (queued; retried)",
  )
  found = copy_of("Received: {top}\nReceived: by gw; 5 Jan 2027 14:00 +0000\n\n", stored_at)
  expect found.arrival == time.parse("2027-01-05T14:30:00Z")
}

test "without a usable delivery time, the arrival is the separator line's" {
  header = each(
    "Date: 5 Jan 2027 14:00 +0000",
    "Received: by home; soon",
    "Received: by home; 5 Jan 2027 14:00",
    "Received: by home\nReceived: by gw; 5 Jan 2027 14:00 +0000",
  )
  expect copy_of("{header}\n\n", stored_at).arrival == stored_at
  expect copy_of("{header}\n\n", each(none, Moment.epoch())).arrival is none
}

const three_headers = """
  Received: from gw by mail.example.org with ESMTP (not with AX25); 5 Jan 2027 14:09 +0000
  Received: from K1ABC (heard by N2XYZ) BY w1gw
   WITH ax.25; 5 Jan 2027 14:05 +0000
  Received: from W1AW by K1ABC with AX25
  """

test "Received headers from radio hops stand in for a missing trace" {
  expect evidence_of("{three_headers}\n\n") == Evidence { paths: [path_of("K1ABC* W1GW*")] }
  expect evidence_of("{three_headers}\nX-Gateway-Trace: A,B*\n\n")
    == Evidence { paths: [path_of("A B*")] }
}

test "every radio hop is on the path, however many there are" {
  headers = "Received: by D with AX25\n{three_headers}\nReceived: by A with AX25\n\n"
  expect evidence_of(headers) == Evidence { paths: [path_of("A* K1ABC* W1GW* D*")] }
}

test "whole radio headers don't cover for a damaged one, or for a damaged X-Gateway-Trace" {
  header = each(
    "X-Gateway-Trace: ?",
    "Received: from A with AX25",
    "Received: by with AX25",
    "Received: with AX25 by; 5 Jan",
  )
  expect evidence_of("{three_headers}\n{header}\n\n") == Evidence { damage: [:trace] }
}

// The evidence from three Received headers, of which this is the middle one.
fn evidence_around(value: Str) -> Evidence {
  evidence_of("Received: by C with AX25\nReceived: {value}\nReceived: by A with AX25\n\n")
}

test "a radio hop whose header is flawed isn't left out of the path" {
  expect evidence_around(each("from A; by B with AX25", "by B with AX25, 5 Jan"))
    == Evidence { paths: [path_of("A* B* C*")] }
  expect evidence_around("from A (relay by B with AX25") == Evidence { damage: [:trace] }
}

test "stray or lost punctuation in a radio header gives the right path or a damaged trace" {
  pieces = "from |A| |(|relay |(|via 2m|)|)| |by| |B| |with| |AX25|;| 5 Jan".split('|').list()
  at = each(0..pieces.size)
  piece = "{each("(", ")", ";", ",", "\\", "\"")}{pieces[at]}"
  flawed = if pieces[at] is "(" | ")" | ";" { each(piece, "") } else { piece }
  value = pieces[..at].join("") + flawed + pieces[at + 1..].join("")
  found = evidence_around(value)
  expect found == Evidence { paths: [path_of("A* B* C*")] }
    or found == Evidence { damage: [:trace] }
}

test "a comment between the radio's words doesn't hide it in an unclosed comment" {
  expect evidence_of("Received: from A (relay by B with (2m) AX25\n\n")
    == Evidence { damage: [:trace] }
}

test "a parenthesis that closes the wrong comment doesn't hide a radio hop" {
  expect evidence_around("from A (a (by B with AX25)") == Evidence { damage: [:trace] }
}

test "a header is one radio hop, under the same rules, however it names the radio" {
  radio = each(
    "with AX25",
    "via AX25",
    "VIA\n ax.25",
    "via (2m) AX25",
    "via AX25 with AX25",
    "via AX25 with ESMTP",
    "via TCP with AX25",
  )
  all_three = Evidence { paths: [path_of("A* B* C*")] }
  just_two = Evidence { paths: [path_of("A* C*")] }
  damaged = Evidence { damage: [:trace] }
  (value, expected) = each(
    ("by B {radio}; 5 Jan", all_three),
    ("{radio} by B", all_three),
    ("from A; by B {radio}, 5 Jan", all_three),
    ("by B (not {radio})", just_two),
    ("by B {radio.replace("25", "26")}", just_two),
    ("by B {radio.replace("25", "250")}", damaged),
    ("from A {radio}", damaged),
    ("by {radio}", damaged),
    ("from A (relay by B {radio}", damaged),
  )
  headers = "Received: by C {radio}\nReceived: {value}\nReceived: by A with AX25\n"
  expect evidence_of("{headers}\n") == expected
  expect evidence_of("{headers}X-Gateway-Trace: T*\n\n") == Evidence { paths: [path_of("T*")] }
}

test "any punctuation around AX25 is ignored, unless it opens a comment that's never closed" {
  (before, after) = (each(punctuation_marks + [""]), each(punctuation_marks + [""]))
  is_unclosed = before == "(" and after != ")"
  expected = if is_unclosed {
    Evidence { damage: [:trace] }
  } else {
    Evidence { paths: [path_of("A* B* C*")] }
  }

  for radio in ["with {before}AX25{after}", "via {before} ax.25 {after}"] {
    expect evidence_around("by B {radio} id 1; 5 Jan") == expected
  }

  if before != "" {
    expect evidence_around("by B with{before}AX25{after}") == expected
  }
}

test "whatever is joined to AX25, the route is never confirmed without its hop" {
  joint = each(punctuation_marks + [""])
  more = each("1200", "UI", "é", "\u{fffd}")
  is_after = each(true, false)
  radio = if is_after { "AX25{joint}{more}" } else { "{more}{joint}AX.25" }

  // These marks end a word of the header, so what's beyond them isn't joined on.
  if joint is ";" | "," | "(" | ")" | "\"" | "\\" {
    if is_after {
      expect evidence_around("by B with {radio}").paths == [path_of("A* B* C*")]
    }
  } else {
    expect evidence_around("by B {each("with", "via")} {radio}") == Evidence { damage: [:trace] }
  }
}

test "AX25 names no radio hop unless it follows with or via" {
  value =
    each("by B with ESMTP (AX25)", "by ax25.example.org with ESMTP", "by B with ESMTP id AX25")
  expect evidence_around(value) == Evidence { paths: [path_of("A* C*")] }
}
