// Reads the lines that packet bulletin boards add above a text, such as "R:270105/1455Z @:N2XYZ".
import time
import unicode
import ./newlines { first_line }
import ./relay { Hop, lists_used_after_unused, parse_call }

// What one board's line says. The time is none if it's unknown.
pub data RoutingLine { call: Text, time: Moment? }

// Returns the lines of the block at the top of `text`, and all that's below its closing blank line.
pub fn find_block(text: Str) -> (List<Str>, Str)? {
  var lines = List<Str>(), rest = text
  while not rest.is_empty() {
    (line, below) = first_line(rest)
    rest = below
    if not line.trim().is_empty() {
      if lines.is_empty() and not begins_block(line) { return none }
      lines.push(line)
    } else if not lines.is_empty() {
      break
    }
  }

  if lines.is_empty() { none } else { (lines, rest) }
}

fn begins_block(line: Str) -> Bool { line.bytes is ['R', ':', '0'..='9', ..] }

// Returns them in order of travel, from the bottom up, or none if any is damaged.
pub fn parse_lines(lines: [Str]) -> List<RoutingLine>? {
  var parsed = List<RoutingLine>()
  for line in reverse lines { parsed.push(try parse_line(line)) }
  parsed
}

fn parse_line(line: Str) -> RoutingLine? {
  (heading, some(rest)) = line.cut_in(spaces) else return none
  (date, some(zoned)) = (try heading.strip_prefix("R:")).cut('/') else return none
  clock = zoned.strip_suffix("Z") else zoned.strip_suffix("z") else zoned
  if date.size != 6 or clock.size != 4 { return none }
  time = moment_of(try date.parse_digits(10), try clock.parse_digits(10))

  (board, _remark) = rest.trim_start_chars(spaces).cut_in(spaces)
  (call, _) = (try address_in(board)).cut('.')
  RoutingLine { call: try parse_call(call), time: if clock == zoned { none } else { time } }
}

// Reads "@:ADDRESS" or "DIGITS@ADDRESS".
fn address_in(word: Str) -> Str? {
  (number, some(address)) = word.cut('@') else return none
  if number.is_empty() { return address.strip_prefix(":") }
  if number.bytes.all(byte => byte.is_digit()) { address } else { none }
}

// `date` is YYMMDD, and `clock` is HHMM.
fn moment_of(date: Int, clock: Int) -> Moment? {
  day = try time.Date.of(2000 + date / 10_000, date / 100 % 100, date % 100)
  day.at(try time.TimeOfDay.of(clock / 100, clock % 100, 0))
}

const spaces = ascii_set(" \t")

spec fn begins_at(lines: [RoutingLine], station: Str) -> Bool {
  lines.size > 0 and unicode.fold_full(lines[0].call) == unicode.fold_full(station)
}

// A trace doesn't list the sender, so the bulletin's own station isn't the first hop here either.
pub fn hops_of(lines: [RoutingLine], station: Str) -> List<Hop> {
  // It's a used hop for each line in turn, and only the sender's, at the bottom, is left out.
  claim result.size == lines.size - if begins_at(lines, station) { 1 } else { 0 }
  claim every at, hop in result {
    hop.is_used and hop.call == lines[lines.size - result.size + at].call
  }

  claim not lists_used_after_unused(result)

  is_sender =
    lines.first() is some(first) and unicode.fold_full(first.call) == unicode.fold_full(station)
  relays = if is_sender { lines[1..] } else { lines }
  relays.map(line => Hop { call: line.call, is_used: true })
}

// The time from one board's line to the next, which is negative if their clocks run backward.
pub data Leg { from: Text, to: Text, duration: Duration }

pub fn Leg.is_backward(self) -> Bool { @duration < 0s }

spec fn joins(leg: Leg, lower: RoutingLine, upper: RoutingLine) -> Bool {
  leg.from == lower.call
    and leg.to == upper.call
    and lower.time is some(start)
    and upper.time is some(end)
    and leg.duration == end - start
}

// The legs are in order of travel. A line with no known time is in none, and none skips over it.
pub fn legs_of(lines: [RoutingLine]) -> List<Leg> {
  claim every leg: Leg {
    result.has(leg) == any at in 1..lines.size { joins(leg, lines[at - 1], lines[at]) }
  }

  var legs = List<Leg>()
  for at in 1..lines.size {
    (from, to) = (lines[at - 1], lines[at])
    if from.time is some(start) and to.time is some(end) {
      legs.push(Leg { from: from.call, to: to.call, duration: end - start })
    }
  }

  legs
}
