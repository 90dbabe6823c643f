test "a comment ends at its own closing parenthesis, and not at an inner or an escaped one" {
  expect split("a) (b (c) \\) \\é)e") == [:plain("a) "), :comment("b (c) \\) \\é"), :plain("e")]
}

test "a comment that's never closed runs to the end of the value" {
  stretches = split("a(b (c) (d\\")
  expect stretches == [:plain("a"), :unclosed("b (c) (d\\")] and plain_text(stretches) == "a "
}

test "a comment's own words lack its closed comments and what it escapes" {
  expect own_words("a(b(c))d\\(e(f") == "a d\\e f"
}
