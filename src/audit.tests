import ./samples { bare_copy }

// Returns the positions in each group, given each copy's number and station.
fn groups(ids: [(Str, Str)]) -> List<List<Int>> {
  var audit = Audit.new()
  for (number, station) in ids {
    audit.add(:readable(bare_copy(audit.next_position(), number, station)))
  }

  audit.bulletins.map((_, copies) => copies.map(found => found.position))
}

test "copies merge whatever their case" {
  expect groups([("7a", "w1aw"), ("8", "W1AW"), ("7A", "W1aw")]) == [[1, 3], [2]]
  expect groups([("7", "WØAB"), ("7", "wøab")]) == [[1, 2]]
}

test "copies that nearly match stay apart" {
  other = each(("042", "W1AW"), ("42", "W1AW-0"), ("42", "W1AW/4"), ("4", "2W1AW"), ("W1AW", "42"))
  expect groups([("42", "W1AW"), other]) == [[1], [2]]
}

test "an unreadable message keeps its place in the count" {
  var audit = Audit.new()
  audit.add(:unreadable(Unreadable { position: 1, subject: "Hello", reason: :unidentified }))
  audit.add(:readable(bare_copy(2)))
  expect audit.message_count == 2 and audit.bulletins.size == 1 and audit.unreadable.size == 1
}
