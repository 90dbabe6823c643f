// A slow and plain model of the whole report, which shares no code with the program.

// There are few of each thing, so that copies often share a bulletin, a path, a time or a text.
pub table Id | number: Str | station: Str | bulletin: Int {
  upper      | "7A"        | "W1AW"       | 1
  lower      | "7a"        | "w1aw"       | 1
  padded     | "07A"       | "W1AW"       | 2
  ssid       | "7A"        | "W1AW-1"     | 3
}

pub table Call | sent: Str | is_alias: Bool {
  a            | "a"       | false
  b            | "b"       | false
  wide         | "Wide2-1" | true
  relay        | "relay"   | true
}

pub type Hops = List<(Call, Bool)> where it.size <= 3
type Calls = List<(Text, Bool)>
pub type Minute = Int where 10 <= it <= 13

// `sent` is in quoted-printable. Bodies have the same text when they're shown the same way.
pub table Body | sent: Str     | shown: Str {
  plain        | "a"           | "\n    | a"
  spaced       | "\na=20=0D\n" | "\n    | a"
  upper        | "A"           | "\n    | A"
  quoted       | ">From root"  | "\n    | From root"
  empty        | ""            | " empty"
  noisy        | "a=E9"        | "\n    | a\u{fffd}\n    As sent: a\\xE9"
  noisier      | "a=E8"        | "\n    | a\u{fffd}\n    As sent: a\\xE8"
  bell         | "a=07"        | "\n    | a\u{fffd}\n    As sent: a\\x07"
  end_of_file  | "a=1A"        | "\n    | a\u{fffd}\n    As sent: a\\x1A"
}

// What a file may have before its first message.
pub table Opening | text: Str {
  nothing         | ""
  blank           | "\n\n"
  marked          | "\u{feff}"
  marked_blank    | "\u{feff}\n"
}

pub table Separator | line: Str                          | minute: Minute? {
  dated             | "From gw Tue Jan  5 14:12:00 2027" | 12
  address           | "From gw@net"                      | none
  daemon            | "From MAILER-DAEMON"               | none
  user              | "From root"                        | none
}

// A damaged hop log or trace has something unreadable after its hops.
pub type Log = same_as_trace | listing(Hops) | damaged(Hops)
pub type Logs = List<Log> where it.size <= 3

// `label` is how the report names a file that it doesn't read.
pub table File | part: Str                                      | label: Str {
  form         | "application/pdf; name=a.pdf\n\n150"           | "a.pdf"
  other_form   | "application/pdf; name=a.pdf\n\n15"            | "a.pdf"
  upper_form   | "application/pdf; name=A.pdf\n\n15"            | "A.pdf"
  logo         | "image/png\n\nPNG"                             | "image/png"
  wrapped      | "message/rfc822\n\nX-Gateway-Trace: A,B*\n\nb" | "message/rfc822"
  blank        | "image/png\nContent-Transfer-Encoding: base64\n\nDQo=" | ""
}

pub type Files = List<File> where it.size <= 3

// A board's line has a time with a Z, or one without. The lines are in order of travel.
pub table Board | call: Str {
  a             | "A"
  b             | "B"
  sender        | "W1AW"
}

pub type Lines = List<(Board, Minute?)> where it.size <= 4

// A damaged block has a line that isn't a routing line below its others.
pub data Block { lines: Lines, is_damaged: Bool }

pub data Sent {
  has_mark: Bool,  // whether a byte order mark comes before its separator
  separator: Separator,
  id: Id,
  trace: Hops,
  is_trace_damaged: Bool,
  logs: Logs,
  minute: Minute?,
  block: Block,  // above the body
  body: Body,
  files: Files,
}

// The mailbox has a message that isn't a bulletin for each none.
pub fn mailbox_of(mails: [Sent?]) -> Text {
  mails
    .map(mail => if mail is some(sent) { message_of(sent) } else { "From gw@net\nTo: a@b\n\n" })
    .join("")
}

fn message_of(sent: Sent) -> Text {
  received = if sent.minute is some(m) {
    "Received: by home; 5 Jan 2027 09:{m} -0500\n"
  } else {
    ""
  }

  damage = if sent.is_trace_damaged { ",?" } else { "" }
  logs = sent.logs.map(log => "--x\nContent-Type: text/x-hop-log\n\n{log_text(log, sent.trace)}\n")
  files = sent.files.map(file => "--x\nContent-Type: {file.part}\n")
  lines = block_lines(sent.block)
  top = if lines.is_empty() { "" } else { "{lines.join("\n")}\n\n" }
  mark = if sent.has_mark { "\u{feff}" } else { "" }
  "{mark}{sent.separator.line}\n{received}"
    + "X-Bulletin-Number: {sent.id.number}\nX-Origin-Station: {sent.id.station}\n"
    + "X-Gateway-Trace: {spelled(calls(sent.trace))}{damage}\nContent-Type: multipart/mixed; boundary=x\n\n"
    + "--x\nContent-Type: text/plain; charset=utf-8\n"
    + "Content-Transfer-Encoding: quoted-printable\n\n{top}{sent.body.sent}\n"
    + "{logs.join("")}{files.join("")}--x--\n\n"
}

fn block_lines(block: Block) -> List<Text> {
  lines = block.lines.reversed().map(((board, minute)) => {
    "R:270105/14{if minute is some(m) { "{m}Z" } else { "00" }} @:{board.call}.USA"
  })

  if block.is_damaged { lines + ["R:2"] } else { lines }
}

fn log_text(log: Log, trace: Hops) -> Text {
  match log {
    :same_as_trace => log_lines(trace)
    :listing(hops) => log_lines(hops)
    :damaged(hops) => log_lines(hops) + "c usd\n"
  }
}

fn log_lines(hops: Hops) -> Text {
  hops.map(((call, used)) => "{call.sent} {if used { "used" } else { "unused" }}\n").join("")
}

fn calls(hops: Hops) -> Calls { hops.map(((call, used)) => (call.sent.upper_ascii(), used)) }

fn spelled(hops: [(Text, Bool)]) -> Text {
  hops.map(((call, used)) => call + if used { "*" } else { "" }).join(",")
}

pub fn exit_code_of(mails: [Sent?]) -> Int {
  is_all_read = mails.all(mail => mail is some(sent) and not is_damaged(sent))
  if is_all_read { 0 } else { 1 }
}

// This is the report with --bbs. It's the same without it, if no message has a block.
pub fn report_of(mails: [Sent?], is_brief: Bool) -> Text {
  var bulletins = List<Int>(), others = "", other_count = 0
  for at, mail in mails {
    if mail is some(sent) {
      bulletins.push_unique(sent.id.bulletin)
    } else {
      other_count += 1
      others += "  message {at + 1}: "
      others += "it doesn't give both a bulletin number and an originating station\n"
    }
  }

  var report = ""
  for bulletin in bulletins {
    var copies = List<(Int, Sent)>()
    for at, mail in mails {
      if mail is some(sent) and sent.id.bulletin == bulletin { copies.push((at + 1, sent)) }
    }

    id = copies[0].1.id
    report += "Bulletin {id.number} from {id.station}: {copies.size.with_noun("copy", "copies")}\n"
    report += arrivals(copies)
      + paths(copies, is_brief)
      + delays(copies)
      + texts(copies)
      + unread(copies)
      + "\n"
  }

  if other_count > 0 { report += "Unreadable messages:\n{others}\n" }
  report
    + "{mails.size.with_noun("message", "messages")}: "
    + "{(mails.size - other_count).with_noun("copy", "copies")} of "
    + "{bulletins.size.with_noun("bulletin", "bulletins")}, {other_count.with_commas()} unreadable\n"
}

fn naming(copies: [(Int, Sent)], wanted: fn(Sent) -> Bool) -> Text {
  numbers = copies.filter(each_copy => wanted(each_copy.1)).map(each_copy => "{each_copy.0}")
  "message{if numbers.size > 1 { "s" } else { "" }} {numbers.join(", ")}"
}

fn remark(label: Str, copies: [(Int, Sent)], wanted: fn(Sent) -> Bool) -> Text {
  if not copies.any(((_, sent)) => wanted(sent)) { return "" }
  "  {label}: {naming(copies, sent => wanted(sent))}\n"
}

fn arrival(sent: Sent) -> Minute? { sent.minute else sent.separator.minute }

fn arrivals(copies: [(Int, Sent)]) -> Text {
  for minute in 10..=13 {
    for (position, first) in copies {
      if arrival(first) != minute { continue }
      return "  Earliest arrival: 2027-01-05T14:{minute}:00Z (message {position})\n"
        + remark("No arrival time", copies, sent => arrival(sent) is none)
    }
  }

  "  Earliest arrival: unknown\n"
}

fn is_void(hops: [(Text, Bool)]) -> Bool {
  for at in 1..hops.size {
    if hops[at].1 and not hops[at - 1].1 { return true }
  }

  false
}

fn has_damaged_log(sent: Sent) -> Bool { sent.logs.any(log => log is :damaged(_)) }

fn is_damaged(sent: Sent) -> Bool {
  sent.is_trace_damaged or has_damaged_log(sent) or sent.block.is_damaged
}

fn readable_lines(sent: Sent) -> Lines {
  if sent.block.is_damaged { [] } else { sent.block.lines }
}

fn paths_of(sent: Sent) -> List<Calls> {
  var found = List<Calls>()
  if not sent.is_trace_damaged { found.push(calls(sent.trace)) }
  for log in sent.logs {
    match log {
      :same_as_trace => found.push(calls(sent.trace))
      :listing(hops) => found.push(calls(hops))
      :damaged(_) => {}
    }
  }

  var boards = Calls()
  for at, (board, _) in readable_lines(sent) {
    is_own = at == 0 and board == :sender and sent.id != :ssid
    if not is_own { boards.push((board.call, true)) }
  }

  found.push(boards)
  found.filter(hops => hops.size > 0)
}

fn disagrees(sent: Sent) -> Bool {
  Set.of(paths_of(sent).map(hops => spelled(hops.filter(hop => hop.1)))).size > 1
}

fn is_unused_alias(hop: (Text, Bool)) -> Bool {
  not hop.1 and Call.all.any(call => call.is_alias and call.sent.upper_ascii() == hop.0)
}

fn brief(hops: Calls) -> Calls {
  needs_aliases = is_void(hops) and not is_void(hops.filter(hop => not is_unused_alias(hop)))
  var kept = Calls()
  for at, hop in hops {
    is_needed = needs_aliases and hops[at..].any(later => later.1)
    if is_needed or not is_unused_alias(hop) { kept.push(hop) }
  }

  kept
}

fn label_of(path: Calls, is_brief: Bool) -> Text {
  hops = if is_brief { brief(path) } else { path }
  if hops.is_empty() { "direct" } else { spelled(hops) }
}

fn is_confirmed(copies: [(Int, Sent)], path: Calls) -> Bool {
  copies.any(((_, sent)) => {
    paths_of(sent).has(path)
      and not (paths_of(sent).any(hops => is_void(hops)) or disagrees(sent) or is_damaged(sent))
  })
}

fn paths(copies: [(Int, Sent)], is_brief: Bool) -> Text {
  all_paths = copies.flat_map(((_, sent)) => paths_of(sent))
  var labels = List<Text>()
  for path in all_paths { labels.push_unique(label_of(path, is_brief)) }

  var section = if labels.size > 0 { "  Paths:\n" } else { "" }
  for label in labels {
    sharing = all_paths.filter(path => label_of(path, is_brief) == label)
    word = if sharing.any(path => is_void(path)) {
      "void"
    } else if sharing.any(path => is_confirmed(copies, path)) {
      "confirmed"
    } else {
      "unconfirmed"
    }

    listed_by = naming(copies, sent => paths_of(sent).any(path => sharing.has(path)))
    section += "    {word.pad_end(13)}{label} ({listed_by})\n"
  }

  section
    + remark("No path", copies, sent => paths_of(sent).is_empty())
    + remark("Unreadable trace", copies, sent => sent.is_trace_damaged)
    + remark("Unreadable hop log", copies, sent => has_damaged_log(sent))
    + remark("Unreadable routing lines", copies, sent => sent.block.is_damaged)
    + remark("Paths that disagree", copies, sent => disagrees(sent))
}

// Each leg is its two calls and its minutes.
fn legs(sent: Sent) -> List<(Text, Int)> {
  var found = List<(Text, Int)>(), previous: (Board, Minute?)? = none
  for line in readable_lines(sent) {
    if (previous, line) is (some((from, some(start))), (to, some(end))) {
      found.push(("{from.call} to {to.call}", Int(end) - start))
    }

    previous = line
  }

  found
}

fn delays(copies: [(Int, Sent)]) -> Text {
  backward = remark("Clock runs backward", copies, sent => legs(sent).any(leg => leg.1 < 0))
  for minutes in [3, 2, 1, 0] {
    for (position, sent) in copies {
      (ends, _) = legs(sent).first_where(leg => leg.1 == minutes) else continue
      return "  Slowest leg: {ends}, {minutes} min (message {position})\n{backward}"
    }
  }

  backward
}

fn text_of(sent: Sent) -> Text {
  if not sent.block.is_damaged { return sent.body.shown }
  top = block_lines(sent.block).map(line => "\n    | {line}").join("")
  match sent.body {
    :empty => top
    :spaced => "{top}\n    |\n    |{sent.body.shown}"
    else => "{top}\n    |{sent.body.shown}"
  }
}

fn texts(copies: [(Int, Sent)]) -> Text {
  var seen = List<Text>()
  for (_, sent) in copies { seen.push_unique(text_of(sent)) }

  var common = "  No text has more copies than every other.\n", differing = ""
  for text in seen {
    if seen.all(other => other == text or votes(copies, other) < votes(copies, text)) {
      common = version("Text", copies, text)
    } else {
      differing += version("Differing text", copies, text)
    }
  }

  common + differing
}

fn votes(copies: [(Int, Sent)], shown: Str) -> Int {
  copies.count(((_, sent)) => text_of(sent) == shown)
}

fn version(label: Str, copies: [(Int, Sent)], shown: Str) -> Text {
  "  {label} ({naming(copies, sent => text_of(sent) == shown)}):{shown}\n"
}

fn unread(copies: [(Int, Sent)]) -> Text {
  var labels = List<Text>()
  for (_, sent) in copies {
    for file in sent.files {
      if file != :blank { labels.push_unique(file.label) }
    }
  }

  var lines = ""
  for label in labels {
    having = naming(copies, sent => sent.files.any(file => file.label == label))
    lines += "  Not read: {label} ({having})\n"
  }

  lines
}
