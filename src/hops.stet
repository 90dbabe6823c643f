// Recovers a copy's relay paths from its message.
import extra/mime { Headers, Part }
import ./newlines { line_endings }
import ./parts
import ./received
import ./relay { Evidence, Hop, parse_call }

pub fn evidence_in(headers: Headers, logs: [Part]) -> Evidence {
  var evidence = Evidence {}
  evidence.add(:trace, trace_hops(headers))
  for log in logs { evidence.add(:hop_log, logged_hops(log)) }
  evidence
}

// Received headers only stand in for X-Gateway-Trace, since a gateway that writes both would have
// its hops counted twice.
fn trace_hops(headers: Headers) -> List<Hop>? {
  listed = try gateway_hops(headers)
  if not listed.is_empty() { return listed }

  var hops = List<Hop>()
  for call in received.radio_receivers(headers) {
    hops.push(Hop { call: try parse_call(try call), is_used: true })
  }

  hops
}

// Reads headers such as "X-Gateway-Trace: K1ABC*, WIDE2-1". Each gateway adds its own at the top,
// so the lowest has the first hops.
fn gateway_hops(headers: Headers) -> List<Hop>? {
  var hops = List<Hop>()
  for value in headers.get_all("X-Gateway-Trace").reversed() {
    if value.is_empty() { continue }
    for item in (try value.utf8()).split(',') {
      marked = item.trim()
      call = try parse_call(marked.trim_suffix("*"))
      hops.push(Hop { call, is_used: marked.ends_with("*") })
    }
  }

  hops
}

pub fn is_hop_log(part: Part) -> Bool {
  if part.headers.content_type() == "text/x-hop-log" { return true }

  // `file_name` drops any folders, but gives nothing for a name with a control character.
  spelled = parts.spelled_name(part) else return false
  lower = (part.headers.file_name() else spelled).lower_ascii()
  var previous: [u8] = []
  for run in lower.bytes.split_where(byte => not byte.is_letter()) {
    if run == "hops" or run == "hoplog" or (previous == "hop" and run == "log") { return true }
    if not run.is_empty() { previous = run }
  }

  false
}

// Reads lines such as "K1ABC used 14:02Z". What follows the second word is a remark.
fn logged_hops(log: Part) -> List<Hop>? {
  _ = try parts.decoded(log)
  text = log.text_lossy()  // A remark may be in any charset, and a garbled call is refused.

  var hops = List<Hop>()
  for line in text.trim_prefix("\u{feff}").split_in(line_endings) {
    if line.is_blank() or line.trim_start().starts_with("#") { continue }
    [call, state, ..] = line.words().list() else return none
    is_used = match state.lower_ascii() {
      "used" => true
      "unused" => false
      else => return none
    }

    hops.push(Hop { call: try parse_call(call), is_used })
  }

  hops
}
