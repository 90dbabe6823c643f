import ./relay { Evidence }
import ./samples { bare_copy, path_of }

fn arriving(seconds: [Int?]) -> List<BulletinCopy> {
  List.filled_by(seconds.size, at => BulletinCopy {
    ..bare_copy(at + 1),
    arrival: seconds[at].map(second => Moment.from_seconds(second)),
  })
}

test "the earliest arrival needn't come first, and a tie goes to the first copy" {
  expect earliest_arrival(arriving([30, none, 10, 20, 10]))
    == Arrival { time: Moment.from_seconds(10), position: 3 }
  expect earliest_arrival(arriving([none, none])) is none
}

test "an arrival may be before 1970, or far in the future" {
  expect earliest_arrival(arriving([250_000_000_000, 0, -1]))?.position == 3
  expect earliest_arrival(arriving([none, 250_000_000_000]))?.position == 2
  expect earliest_arrival([]) is none
}

// Each copy is written as its paths, with a semicolon between them.
fn listings(copies: [Str], is_brief: Bool = false) -> List<(RelayPath, Standing, List<Int>)> {
  built = List.filled_by(copies.size, at => BulletinCopy {
    ..bare_copy(at + 1),
    evidence: Evidence { paths: copies[at].split(';').map(words => path_of(words)) },
  })

  distinct_paths(built, is_brief)
    .map((path, listing) => (path, listing.standing, listing.positions))
}

test "each path is listed once, with each of its copies once" {
  expect listings(["A* B*;A* B*", "A B*", "A* B*", "A* B"]) == [
    (path_of("A* B*"), :confirmed, [1, 3]),
    (path_of("A B*"), :void, [2]),
    (path_of("A* B"), :confirmed, [4]),
  ]
}

test "one sound copy confirms a path, before or after a copy that contradicts itself" {
  expect listings(["A*;B*", "A*", "A*;X A*"]) == [
    (path_of("A*"), :confirmed, [1, 2, 3]),
    (path_of("B*"), :unconfirmed, [1]),
    (path_of("X A*"), :void, [3]),
  ]
}

test "brief paths share the first one's place, name each copy once, and one confirms them" {
  expect listings(["A* RELAY;B*", "A*;A* WIDE", "B* WIDE;A* RELAY"], is_brief: true)
    == [(path_of("A*"), :confirmed, [1, 2, 3]), (path_of("B*"), :unconfirmed, [1, 3])]
}
