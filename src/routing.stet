// Reads the lines that packet bulletin boards add above a text, such as "R:270105/1455Z @:N2XYZ".
import time
import unicode
import ./newlines { first_line }
import ./relay { Hop, lists_used_after_unused, parse_call }

// What one board's line says. The time is none if it's unknown.
pub data Stamp { call: Text, time: Moment? }

// Returns the lines of the block at the top of `text`, and all that's below its closing blank line.
pub fn find_block(text: Str) -> (List<Str>, Str)? {
  var lines = List<Str>(), rest = text
  while not rest.is_empty() {
    (line, below) = first_line(rest)
    rest = below
    if not line.trim().is_empty() {
      if lines.is_empty() and not begins_block(line) { return none }
      lines.push(line)
    } else if not lines.is_empty() {
      break
    }
  }

  if lines.is_empty() { none } else { (lines, rest) }
}

fn begins_block(line: Str) -> Bool { line.bytes is ['R', ':', '0'..='9', ..] }

// The stamps are in order of travel, from the bottom line up. There are none if any line is
// damaged.
pub fn stamps_in(lines: [Str]) -> List<Stamp>? {
  var stamps = List<Stamp>()
  for line in reverse lines { stamps.push(try stamp_in(line)) }
  stamps
}

fn stamp_in(line: Str) -> Stamp? {
  (heading, some(rest)) = line.cut_in(spaces) else return none
  (date, some(zoned)) = (try heading.strip_prefix("R:")).cut('/') else return none
  clock = zoned.strip_suffix("Z") else zoned.strip_suffix("z") else zoned
  if date.size != 6 or clock.size != 4 { return none }
  time = moment_of(try date.parse_digits(10), try clock.parse_digits(10))

  (board, _remark) = rest.trim_start_chars(spaces).cut_in(spaces)
  (call, _) = (try address_in(board)).cut('.')
  Stamp { call: try parse_call(call), time: if clock == zoned { none } else { time } }
}

// Reads "@:ADDRESS" or "DIGITS@ADDRESS".
fn address_in(word: Str) -> Str? {
  (number, some(address)) = word.cut('@') else return none
  if number.is_empty() { return address.strip_prefix(":") }
  if number.bytes.all(byte => byte.is_digit()) { address } else { none }
}

// `date` is YYMMDD, and `clock` is HHMM.
fn moment_of(date: Int, clock: Int) -> Moment? {
  day = try time.Date.of(2000 + date / 10_000, date / 100 % 100, date % 100)
  day.at(try time.TimeOfDay.of(clock / 100, clock % 100, 0))
}

const spaces = ascii_set(" \t")

spec fn begins_at(stamps: [Stamp], station: Str) -> Bool {
  stamps.size > 0 and unicode.fold_full(stamps[0].call) == unicode.fold_full(station)
}

// A trace doesn't list the sender, so the bulletin's own station isn't the first hop here either.
pub fn hops_of(stamps: [Stamp], station: Str) -> List<Hop> {
  // It's a used hop for each line in turn, and only the sender's, at the bottom, is left out.
  claim result.size == stamps.size - if begins_at(stamps, station) { 1 } else { 0 }
  claim every at, hop in result {
    hop.is_used and hop.call == stamps[stamps.size - result.size + at].call
  }

  claim not lists_used_after_unused(result)

  is_sender =
    stamps.first() is some(first) and unicode.fold_full(first.call) == unicode.fold_full(station)
  relays = if is_sender { stamps[1..] } else { stamps }
  relays.map(stamp => Hop { call: stamp.call, is_used: true })
}

// The time from one board's line to the next, which is negative if their clocks run backward.
pub data Leg { from: Text, to: Text, duration: Duration }

pub fn Leg.is_backward(self) -> Bool { @duration < 0s }

spec fn joins(leg: Leg, lower: Stamp, upper: Stamp) -> Bool {
  leg.from == lower.call
    and leg.to == upper.call
    and lower.time is some(start)
    and upper.time is some(end)
    and leg.duration == end - start
}

// The legs are in order of travel. A line with no known time is in none, and none skips over it.
pub fn legs_of(stamps: [Stamp]) -> List<Leg> {
  claim every leg: Leg {
    result.has(leg) == any at in 1..stamps.size { joins(leg, stamps[at - 1], stamps[at]) }
  }

  var legs = List<Leg>()
  for at in 1..stamps.size {
    (from, to) = (stamps[at - 1], stamps[at])
    if from.time is some(start) and to.time is some(end) {
      legs.push(Leg { from: from.call, to: to.call, duration: end - start })
    }
  }

  legs
}
