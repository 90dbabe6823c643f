// A slow and plain model of the whole report, which shares no code with the program.

// There are few of each thing, so that copies often share a bulletin, a path, a time or a text.
pub table Id | number: Str | station: Str | bulletin: Int {
  upper      | "7A"        | "W1AW"       | 1
  lower      | "7a"        | "w1aw"       | 1
  padded     | "07A"       | "W1AW"       | 2
  ssid       | "7A"        | "W1AW-1"     | 3
}

pub type Letter = a | b
pub type Hops = List<(Letter, Bool)> where it.size <= 3
pub type Minute = Int where 10 <= it <= 13
pub data Sent { id: Id, trace: Hops, log: Hops, minute: Minute?, text: Letter }

// The mailbox has a message that isn't a bulletin for each none.
pub fn mailbox_of(mails: [Sent?]) -> Text {
  mails
    .map(mail => if mail is some(sent) { message_of(sent) } else { "From gw@net\nTo: a@b\n\n" })
    .join("")
}

fn message_of(sent: Sent) -> Text {
  stamp = if sent.minute is some(m) { "Received: by home; 5 Jan 2027 09:{m} -0500\n" } else { "" }
  log = sent.log.map(((call, used)) => "{call.name} {if used { "used" } else { "unused" }}\n")
  "From gw@net\n{stamp}X-Bulletin-Number: {sent.id.number}\nX-Origin-Station: {sent.id.station}\n"
    + "X-Gateway-Trace: {spelled(sent.trace)}\nContent-Type: multipart/mixed; boundary=x\n\n"
    + "--x\n\n{sent.text.name}\n--x\nContent-Type: text/x-hop-log\n\n{log.join("")}\n--x--\n\n"
}

fn spelled(hops: [(Letter, Bool)]) -> Text {
  hops.map(((call, used)) => call.name.upper_ascii() + if used { "*" } else { "" }).join(",")
}

pub fn report_of(mails: [Sent?]) -> Text {
  var bulletins = List<Int>(), others = "", other_count = 0
  for at, mail in mails {
    if mail is some(sent) {
      bulletins.push_unique(sent.id.bulletin)
    } else {
      other_count += 1
      others += "  message {at + 1}: "
      others += "it doesn't give both a bulletin number and an originating station\n"
    }
  }

  var report = ""
  for bulletin in bulletins {
    var copies = List<(Int, Sent)>()
    for at, mail in mails {
      if mail is some(sent) and sent.id.bulletin == bulletin { copies.push((at + 1, sent)) }
    }

    id = copies[0].1.id
    report += "Bulletin {id.number} from {id.station}: {copies.size.with_noun("copy", "copies")}\n"
    report += arrivals(copies) + paths(copies) + texts(copies) + "\n"
  }

  if other_count > 0 { report += "Unreadable messages:\n{others}\n" }
  report
    + "{mails.size.with_noun("message", "messages")}: "
    + "{(mails.size - other_count).with_noun("copy", "copies")} of "
    + "{bulletins.size.with_noun("bulletin", "bulletins")}, {other_count} unreadable\n"
}

fn naming(copies: [(Int, Sent)], wanted: fn(Sent) -> Bool) -> Text {
  numbers = copies.filter(each_copy => wanted(each_copy.1)).map(each_copy => "{each_copy.0}")
  "message{if numbers.size > 1 { "s" } else { "" }} {numbers.join(", ")}"
}

fn remark(label: Str, copies: [(Int, Sent)], wanted: fn(Sent) -> Bool) -> Text {
  if not copies.any(((_, sent)) => wanted(sent)) { return "" }
  "  {label}: {naming(copies, sent => wanted(sent))}\n"
}

fn arrivals(copies: [(Int, Sent)]) -> Text {
  for minute in 10..=13 {
    for (position, first) in copies {
      if first.minute != minute { continue }
      return "  Earliest arrival: 2027-01-05T14:{minute}:00Z (message {position})\n"
        + remark("No arrival time", copies, sent => sent.minute is none)
    }
  }

  "  Earliest arrival: unknown\n"
}

fn is_void(hops: [(Letter, Bool)]) -> Bool {
  for at in 1..hops.size {
    if hops[at].1 and not hops[at - 1].1 { return true }
  }

  false
}

fn disagrees(sent: Sent) -> Bool {
  sent.trace.size > 0
    and sent.log.size > 0
    and sent.trace.filter(hop => hop.1) != sent.log.filter(hop => hop.1)
}

fn paths(copies: [(Int, Sent)]) -> Text {
  var seen = List<Hops>()
  for (_, sent) in copies {
    if sent.trace.size > 0 { seen.push_unique(sent.trace) }
    if sent.log.size > 0 { seen.push_unique(sent.log) }
  }

  var section = if seen.size > 0 { "  Paths:\n" } else { "" }
  for path in seen {
    is_confirmed = copies.any(((_, sent)) => {
      (sent.trace == path or sent.log == path)
        and not (is_void(sent.trace) or is_void(sent.log) or disagrees(sent))
    })

    word = if is_void(path) { "void" } else if is_confirmed { "confirmed" } else { "unconfirmed" }
    listed_by = naming(copies, sent => sent.trace == path or sent.log == path)
    section += "    {word.pad_end(13)}{spelled(path)} ({listed_by})\n"
  }

  section
    + remark("No path", copies, sent => sent.trace.size + sent.log.size == 0)
    + remark("Paths that disagree", copies, sent => disagrees(sent))
}

fn texts(copies: [(Int, Sent)]) -> Text {
  first = copies[0].1.text
  second: Letter = if first == :a { :b } else { :a }
  firsts = copies.count(((_, sent)) => sent.text == first)
  seconds = copies.size - firsts
  if seconds == 0 { return version("Text", copies, first) }
  if firsts == seconds {
    return "  No text has more copies than every other.\n"
      + version("Differing text", copies, first)
      + version("Differing text", copies, second)
  }

  (most, fewest) = if firsts > seconds { (first, second) } else { (second, first) }
  version("Text", copies, most) + version("Differing text", copies, fewest)
}

fn version(label: Str, copies: [(Int, Sent)], text: Letter) -> Text {
  "  {label} ({naming(copies, sent => sent.text == text)}):\n    | {text.name}\n"
}
