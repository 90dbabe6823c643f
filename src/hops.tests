import ./samples { path_of }

fn evidence_of(message: Str) -> Evidence {
  (root, _) = mime.parse(message, mime.Limits {})
  evidence_in(root)
}

test "a trace lists hops, and stars the used ones" {
  expect evidence_of("x-gateway-trace: k1abc-7*,\n W1GW.#CT.USA* ,WIDE2-1\n\n")
    == Evidence { paths: [path_of("K1ABC-7* W1GW.#CT.USA* WIDE2-1")] }
}

test "several trace headers are one path, from the bottom up" {
  expect evidence_of("X-Gateway-Trace: C*,D\nTo: a@b\nX-Gateway-Trace: A*,B\n\n")
    == Evidence { paths: [path_of("A* B C* D")] }
}

test "a missing or empty trace gives no path" {
  expect evidence_of(each("To: a@b\n\n", "X-Gateway-Trace: \n\n")) == Evidence {}
}

test "no path is made from what's left of a damaged trace" {
  value = each("A*,,B*", "A*,", "A* B*", "A**", "*", "-", "A*,B?", "A*,É*")
  expect evidence_of("X-Gateway-Trace: C*\nX-Gateway-Trace: {value}\n\n")
    == Evidence { damage: [:trace] }
}
