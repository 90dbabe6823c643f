import time
import ./bulletin { BulletinCopy }
import ./input { opening_bytes }

// Reads a mailbox that arrives in pieces of the given size.
pub fn audit_of(contents: [u8], piece_size: Size = 4096, reads_blocks: Bool = false) -> Audit {
  var rest = contents
  read(() => {
    piece = rest.first_items(piece_size)
    rest = rest[piece.size..]
    if piece.is_empty() { none } else { copy piece }
  }, reads_blocks)
}

// Reads a mailbox of one copy, which has `rest` after its subject.
pub fn audit_of_one(rest: Str, reads_blocks: Bool = false) -> Audit {
  audit_of("From gw@net\nSubject: Bulletin 1 de W1AW\n{rest}\n", reads_blocks: reads_blocks)
}

// Returns the text of each message, in a mailbox where each is a bulletin of its own.
fn texts_in(contents: [u8], piece_size: Size = 4096) -> List<Text> {
  audit = audit_of(contents, piece_size)
  expect audit.message_count == audit.bulletins.size and audit.is_complete()
  audit.bulletins.map((_, copies) => copies[0].wording.text)
}

const first = "From gw Tue Jan  5 15:00:00 2027\nSubject: Bulletin 1 de W1AW\n\n"

test "any From line above a mail header begins a message" {
  sender = each("MAILER-DAEMON", "root", "<>", "a@b today", "gw 2027-01-05", "gw Jan  5 15:00:00")
  header = each(
    "subject:Bulletin 2 de W1AW",
    "X-Spam: a\n\tb\nX-Origin-Station: W1AW\nX-Bulletin-Number: 2",
  )
  contents = "{first}One\n{each("", "\n")}From {sender}\n{header}\n\nTwo\n"
  expect texts_in(contents.replace("\n", each("\n", "\r\n")), each(1, 4096)) == ["One", "Two"]
}

test "a mailbox may begin with a separator that has no date" {
  start = each("", "\u{feff}", "\r\n\n") + each("From MAILER-DAEMON\n", "From root\r\n")
  contents = "{start}Subject: Bulletin 2 de W1AW\n\nTwo\n\n{first}One\n"
  expect texts_in(contents, each(1, 4096)) == ["Two", "One"]
}

test "an export with a byte order mark is read" {
  expect texts_in("\u{feff}{first}One\n") == ["One"]
}

test "a byte order mark before a line changes nothing if it's a separator, and else is text" {
  line = each(
    "From gw Tue Jan  5 16:00:00 2027",
    "From gw Tue Jan  5 16:00 EST 2027",
    "From MAILER-DAEMON",
    "From a@b",
    "From - x",
    "From ",
    "From root",
    "From noon on.",
    "From : Ann",
    ">From a@b",
  )
  above = each("{first}One\n", "{first}One\n\n", first.trim_suffix("\n"))
  below = each("\nSubject: Bulletin 2 de W1AW\n\nTwo\n", "\nTwo\n", "")
  marks = "\u{feff}".repeat(each(1, 2))  // An empty export is just its mark.
  ending = each("\n", "\r\n")
  plain = audit_of("{above}{line}{below}".replace("\n", ending))
  marked = audit_of("{above}{marks}{line}{below}".replace("\n", ending), each(1, 4096))

  expect marked.message_count == plain.message_count
  if plain.message_count == 2 {
    expect marked == plain
  } else {
    expect marked.bulletins.all((_, copies) => copies[0].wording.text.contains("{marks}{line}"))
  }
}

test "byte order marks before the file's first separator change nothing" {
  start = each("\u{feff}\u{feff}", "\n\u{feff}", "\u{feff}\r\n\u{feff}")
  contents = each(first, "From root\nSubject: Bulletin 1 de W1AW\n\n") + "One\n"
  expect texts_in(start + contents) == ["One"]
}

test "a file that only looks like a mailbox is still refused" {
  contents = each("From the desk of Ann\n\nHello\n", "From root\rSubject: Hi\r\rHello\r")
  expect audit_of(contents) fails mbox.FormatError
}

test "nothing is lost or read twice where the opening ends" {
  text = "x".repeat(opening_bytes - first.size - each(0, 1, 2, 5, 20))
  contents = "{first}{text}\nFrom root\nSubject: Bulletin 2 de W1AW\n\nTwo\n"
  expect texts_in(contents) == [text, "Two"]
}

test "a message with no bulletin is counted, though its separator has no date" {
  rest = each("From root\nTo: a@b\n", "From MAILER-DAEMON\r\n\r\nHello\r\n", "From MAILER-DAEMON")
  audit = audit_of("{first}One\n\n{rest}")
  expect audit.unreadable.map(message => message.position) == [2]
  expect audit.bulletins.map((_, copies) => copies[0].wording.text) == ["One"]
}

test "one of mail's own fields is enough to mark a header" {
  names = "Return-Path Received Message-ID Date From To Subject Content-Type X-Bulletin-Number "
    + "X-Origin-Station X-Gateway-Trace"
  for name in names.words() {
    expect audit_of("{first}One\n\nFrom root\n{name}: x\n\n").message_count == 2
  }
}

test "a From line of the text stays there, even if the export doesn't quote it" {
  text = each(
    "From noon on.",
    "From W1AW\n\nSubject: Flood",
    "From the EOC\nStatus: open\nBeds: 150",
    "From noon, note\nthe new time: 14:00\nDate: today",
    "From MAILER-DAEMON we have no word",
    "Word From root\nSubject: Bulletin 2 de W1AW",
  )
  expect texts_in("{first}{text}\n") == [text]
}

test "a From header with a space before its colon is no separator" {
  expect texts_in("From a@b\nFrom : Ann\nSubject: Bulletin 1 de W1AW\n\nOne\n") == ["One"]
}

test "a void path that's cut short isn't confirmed" {
  whole = "From gw Tue Jan  5 15:00:00 2027\nSubject: Bulletin 1 de W1AW\nX-Gateway-Trace: A*,B,C*"
  audit = audit_of(whole.trim_suffix(",C*"))
  expect audit.bulletins.is_empty() and audit.unreadable.size == 1
}

const full_header = "From gw Tue Jan  5 15:00:00 2027\nSubject: Bulletin 1 de W1AW\n"
  + "X-Gateway-Trace: C*,D*\nReceived: by home; 5 Jan 2027 09:00 -0330\nX-Gateway-Trace: A*,B\n"
  + "Message-ID: <1@gw>\n"

const whole_messages: List<Text> = [
  "{full_header}\nShelter open.\n150 beds.\n\n",
  "{full_header}Content-Type: multipart/mixed; boundary=b\n\n--b\n\n150 beds.\n"
    + "--b\nContent-Type: text/x-hop-log\n\nA used\nB unused\nC used\n--b--\n\n",
]

// A message that was cut is either unreadable, or has lost nothing but whole lines of its text.
fn expect_no_false_copy(audit: Audit, whole: Str) {
  truth = audit_of(whole).bulletins.values()[0][0]
  for _, copies in audit.bulletins {
    for found in copies.filter(found => found.position == 1) {
      expect found.id == truth.id and found.arrival == truth.arrival
      expect found.evidence == truth.evidence
      expect found.wording.text.is_empty()
        or "{truth.wording.text}\n".starts_with("{found.wording.text}\n")
    }
  }
}

test "wherever an export stops, nothing false is read from its last message" {
  whole = each(whole_messages).replace("\n", each("\n", "\r\n"))

  // A file without one whole line is refused as no mailbox.
  for size in whole.find_or_end('\n') + 1..=whole.size {
    audit = audit_of(whole[..size])
    expect audit.message_count == 1
    expect_no_false_copy(audit, whole)
  }
}

const next_message = "From gw Tue Jan  5 16:00:00 2027\nX-Gateway-Trace: K*\n"
  + "Subject: Bulletin 2 de K1AB\n\nEvacuate.\n"

test "a message that's appended after an interrupted write isn't swallowed" {
  audit = audit_of("{first}Shelter op{next_message}")
  expect audit.unreadable.map(message => (message.position, message.reason)) == [(1, :cut_short)]
  expect audit.bulletins.map((_, copies) => copies[0].wording.text) == ["Evacuate."]
}

test "wherever a write is interrupted, the next message is read as it would be alone" {
  ending = each("\n", "\r\n")
  whole = each(whole_messages).replace("\n", ending)
  next = each("", "\u{feff}") + next_message.replace("\n", ending)
  alone = audit_of(next).bulletins.values()[0][0]
  for size in "From ".size..=whole.size {
    audit = audit_of(whole[..size] + next, 50)
    expect audit.message_count == 2
    expect audit.bulletins.get(alone.id.folded()) == [BulletinCopy { ..alone, position: 2 }]
    expect_no_false_copy(audit, whole)

    // A sender could write such a separator too, so it always leaves a sign.
    if not whole[..size].ends_with("\n") { expect not audit.is_complete() }
  }
}

test "a separator that's only quoted in a header or a text begins no message" {
  separator = "From gw Tue Jan  5 14:00:00 2027"
  field = each("X-Mailbox-Line: ", "Mail-From: ", "X-Envelope:\n ")
  text = each(
    "> {separator}\n> Subject: Hi",
    ">>{separator}\nSubject: Hi",
    "Open. {separator.replace("gw", "the EOC")}\nBeds: 150",
    "It began with {separator}\nand no more.",
    "Open. From Tuesday 5 Jan 2027 14:00 EST\nBeds: 150",
  )
  contents = "From a@b\n{field}{separator}\nSubject: Bulletin 1 de W1AW\n\n{text}\n"
  expect texts_in(contents) == [text.replace(">>", ">")]
}

fn arrival_on(date: Str) -> Moment? {
  audit_of("From gw {date}\nSubject: Bulletin 1 de W1AW\n\n").bulletins.values()[0][0].arrival
}

test "a separator's date may name its zone, as the date command's does" {
  expect arrival_on("Tue Jan  5 10:00:00 EST 2027") == time.parse("2027-01-05T15:00:00Z")
}

test "the start of 1970 is no arrival, even if a separator gives it in local time" {
  expect arrival_on("Wed Dec 31 19:00:00 1969") is none
}

test "a separator's time is the same moment however it's written, in any zone" {
  (hours, zone) = each((0, ""), (0, "UTC"), (-5, "EST"), (1, "CET"), (-8, "-0800"), (14, "+1400"))
  clock = "{(9 + hours).zero_pad(2)}:00{each("", ":00")}"
  date = each("Tue Jan  5 {clock} 2027 {zone}", "Tue Jan  5 {clock} {zone} 2027")
  expect arrival_on(date.trim()) == time.parse("2027-01-05T09:00:00Z")
}

test "a separator that doesn't tell the moment gives no arrival" {
  hour = each(0..=14)
  date = each(
    "Thu Jan  1 {hour.zero_pad(2)}:00:00 1970",
    "Wed Dec 31 {23 - hour}:00:00 1969",
    "Tue Jan  5 10:00:00 IST 2027",
    "5 Jan 2027",
  )
  expect arrival_on(date) is none
}

type Line = Int where 0 <= it < 8

const lines: List<Text> = [
  "From MAILER-DAEMON",
  "From root",
  "From a@b",
  ">From root",
  ">>From a@b",
  "a >From b",
  "> From",
  "Subject: Bulletin 9 de W1AW",
]

test "no text that an export has quoted is changed, or forges a message" (
  bodies: List<(List<Line>, Bool)>,
) {
  var contents = copy first.bytes, texts: List<Text> = [""]
  for at, (body, is_dated) in bodies {
    text = body.map(line => lines[line]).join("\n")
    var written = List<u8>()
    mail = "Subject: Bulletin {at + 2} de W1AW\n\n{text}\n"
    mbox.write(mbox.Message { bytes: mail.bytes }, edit written)
    contents.extend(
      if is_dated { written } else { concat(["From root", written[written.find_or_end('\n')..]]) }
    )
    texts.push(text)
  }

  expect texts_in(contents) == texts
}
