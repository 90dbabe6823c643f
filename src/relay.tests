import ./samples { path_of }

test "a used hop after an unused one voids a path" {
  expect path_of(each("A B*", "A* B C*", "A B C*", "A B* C", "A* A A*")).is_void()
  expect not path_of(each("", "A", "A*", "A* B*", "A* B", "A* B C", "A B")).is_void()
}

test "paths agree if they differ only in their unused hops" {
  expect Evidence { paths: [path_of("A* B"), path_of("A*"), path_of("A* C")] }.is_sound()
}

test "a copy confirms nothing if its paths disagree, or one is void or damaged" {
  other = path_of(each("A*", "B* A*", "A* C*", "A* B* C*", "A* X B*"))
  expect not Evidence { paths: [path_of("A* B*"), other] }.is_sound()
  expect not Evidence { paths: [path_of("A* B*")], damage: [each(Damage.all)] }.is_sound()
}
