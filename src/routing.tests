import ./samples { path_of }

test "a block runs from the first line that isn't blank to the next blank one" {
  ending = each("\n", "\r\n", "\r")
  above = each("", ending, " \t{ending}\u{c}{ending}")
  text = "{above}R:1{ending} b{ending}{each("", " \t")}{ending}{ending}R:2"
  expect find_block(text) == (["R:1", " b"], "{ending}R:2")
}

test "a block may run to the end, and a no-break space doesn't close it" {
  expect find_block("R:1\n\u{a0}\nb{each("", "\n", "\n ", "\n\n")}") == (["R:1", "\u{a0}", "b"], "")
}

test "a text has no block unless its first line that isn't blank begins with R: and a digit" {
  text =
    each("", " \n", "R:", "R:\n1", "R: 1", "r:1", " R:1", "R:a", "R:١", "a\nR:1", "\u{a0}\nR:1")
  expect find_block(text) is none
}

test "a routing line gives a call and a time, whatever else is in its address and its remark" {
  board = each("@:", "4@", "{"9".repeat(30)}@") + each("K1ABC-7", "k1abc-7")
  rest = each("", ".", ".#CT.USA", ".\u{fffd}@?", " #:1 @:N2XYZ", "\t[\u{fffd}]", " ")
  expect parse_line("R:270105/1455{each("Z", "z")}{each(" ", "\t", " \t ")}{board}{rest}")
    == RoutingLine { call: "K1ABC-7", time: time.parse("2027-01-05T14:55:00Z") }
}

test "a routing line's time runs from 2000 to 2099" {
  (written, meant) =
    each(("000229/0000Z", "2000-02-29T00:00:00Z"), ("991231/2359Z", "2099-12-31T23:59:00Z"))
  expect parse_line("R:{written} @:A") == RoutingLine { call: "A", time: time.parse(meant) }
}

test "a time is unknown if it lacks its Z or doesn't exist" {
  written = each(
    "270105/1455",
    "270229/1455Z",
    "270005/1455Z",
    "271305/1455Z",
    "270100/1455Z",
    "270431/1455Z",
    "270105/2400Z",
    "270105/1460Z",
  )
  expect parse_line("R:{written} @:A") == RoutingLine { call: "A", time: none }
}

test "one damaged line spoils its block" {
  dates = ["R:27015/", "R:2701055/", "R:+70105/", "R:270105-", " R:270105/", "r:270105/", "270105/"]
  clocks = ["145Z ", "14555 ", "14:5Z ", "1455ZZ ", "1455zZ ", "1455L ", "1455Z", "1455Z\u{a0}"]
  boards = ["", "A", "@A", ":A", "@:", "@: A", "1@", "1@:A", "a@A", "@:.A", "@:-", "@:A*", "@:É"]
  line = each(
    dates.map(date => "{date}1455Z @:A")
      + clocks.map(clock => "R:270105/{clock}@:A @:A")
      + boards.map(board => "R:270105/1455Z {board}")
  )
  whole = "R:270105/1455Z @:A"
  expect parse_lines([whole, line]) is none and parse_lines([line, whole]) is none
}

// `calls` are from the top line down.
fn hops_from(calls: Str, station: Str) -> List<Hop> {
  lines = calls.words().map(call => "R:270105/1455Z @:{call}.USA")
  hops_of(parse_lines(lines.map(line => line[..])) else panic("each line is whole"), station)
}

test "the hops are read from the bottom up, and only the bottom line can be the sender's" {
  expect hops_from("B A w1aw", "W1aw") == path_of("A* B*").hops
  expect hops_from("W1AW A W1AW W1AW", "W1AW") == path_of("W1AW* A* W1AW*").hops
  expect hops_from("W1AW-0", "W1AW") == path_of("W1AW-0*").hops
  expect hops_from("K1SS", "\u{212a}1ß").is_empty()
}
