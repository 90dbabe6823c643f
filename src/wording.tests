fn wording(text: Str) -> Wording { Wording.of(text, text.bytes) }

test "line endings, trailing spaces and blank lines around a text don't count" {
  ending = each("\n", "\r\n", "\r", " \t\n")
  expect wording("{ending}15 beds{ending}{ending}73{ending}") == Wording { text: "15 beds\n\n73" }
}

test "indents, and white space between words or lines, make texts differ" {
  other =
    each("1 5 beds\n73", "15  beds\n73", "15\tbeds\n73", " 15 beds\n73", "15 beds 73", "15 beds73")
  expect wording(other) != wording("15 beds\n73")
  expect wording("15 beds\n\n73") != wording("15 beds\n73")
}
