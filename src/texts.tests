import ./samples { bare_copy }

fn compared(texts: [Str]) -> Comparison {
  compare(List.filled_by(texts.size, at => BulletinCopy {
    ..bare_copy(at + 1),
    wording: Wording { text: texts[at] },
  }))
}

fn version(text: Str, take positions: List<Int>) -> Version {
  Version { wording: Wording { text }, positions }
}

test "nothing differs if the copies agree" {
  expect compared(["a"]) == Comparison { common: version("a", [1]), differing: [] }
  expect compared(["a", "a"]) == Comparison { common: version("a", [1, 2]), differing: [] }
}

test "the common text needn't come first, or have half of the copies" {
  expect compared(["A", "a", "", "a", "b"]) == Comparison {
    common: version("a", [2, 4]),
    differing: [version("A", [1]), version("", [3]), version("b", [5])],
  }
}

test "if two texts tie for the most copies, every copy differs" {
  expect compared(["a", "b", "c", "b", "a"]) == Comparison {
    common: none,
    differing: [version("a", [1, 5]), version("b", [2, 4]), version("c", [3])],
  }
}
