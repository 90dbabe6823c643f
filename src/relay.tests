import ./samples { path_of }

test "a used hop after an unused one voids a path" {
  expect path_of(each("A B*", "A* B C*", "A B C*", "A B* C", "A* A A*")).is_void()
  expect not path_of(each("", "A", "A*", "A* B*", "A* B", "A* B C", "A B")).is_void()
}

test "paths agree if they differ only in their unused hops" {
  expect Evidence { paths: [path_of("A* B"), path_of("A*"), path_of("A* C")] }.is_sound()
}

test "a copy confirms nothing if its paths disagree, or one is void or damaged" {
  other = path_of(each("A*", "B* A*", "A* C*", "A* B* C*", "A* X B*"))
  expect not Evidence { paths: [path_of("A* B*"), other] }.is_sound()
  expect not Evidence { paths: [path_of("A* B*")], damage: [each(Source.all)] }.is_sound()
}

test "an alias is one of three words, then perhaps a digit, then perhaps a dash and a digit" {
  word = each("WIDE", "TRACE", "RELAY")
  expect is_alias(word + each("", "0", "2", "9") + each("", "-0", "-1", "-9"))
  expect not is_alias(word + each("22", "2-15", "-15", "-", "2-", "--1", "-1-1", "2/1", "N", "2-N"))
  expect not is_alias(each("", "2-1", "WID", "XWIDE2-1", "WIDERELAY", "WIDE2.USA", "K1ABC-1"))
}

test "a brief path leaves out its unused aliases, and nothing else" {
  (whole, brief) = each(
    ("A* WIDE1-1 WIDE2-2", "A*"),
    ("A* WIDE1* WIDE2-1", "A* WIDE1*"),
    ("A* RELAY B TRACE3-3 WIDE2-15", "A* B WIDE2-15"),
    ("WIDE1-1 A", "A"),
    ("WIDE1-1 WIDE2-2", ""),
    ("A* B", "A* B"),
  )
  expect path_of(whole).brief() == path_of(brief)
}

test "a void path keeps an unused alias only if it wouldn't be void otherwise" {
  (whole, brief) = each(
    ("WIDE1-1 A*", "WIDE1-1 A*"),
    ("WIDE1-1 WIDE2*", "WIDE1-1 WIDE2*"),
    ("RELAY A* WIDE1-1 B* WIDE2-1 C", "RELAY A* WIDE1-1 B* C"),
    ("A B* WIDE2-1", "A B*"),
    ("A WIDE1-1 B*", "A B*"),
    ("WIDE1-1 A* B C*", "A* B C*"),
  )
  expect path_of(whole).brief() == path_of(brief)
}
