# bulletin-audit

This program shows an emergency coordinator which route each copy of a radio bulletin took. It reads a
mailbox that was exported in mbox format, and prints one record for each bulletin. The record gives
the bulletin's earliest arrival, every distinct path, and any copies whose text differs.

A bulletin is passed by radio from station to station until it reaches a **gateway**, which is a
station that turns it into mail. Several gateways may hear it, so the mailbox gets several copies.

Each station on a copy's way is a **hop**, and its hops in order are its **path**. A hop is used if
that station relayed the copy, and unused if it was only asked to. The gateway writes the path in the
mail's headers, and that is the copy's **trace**. It may also list the hops in an attached file, which
is a **hop log**.

## Running it

Build the program, and give it a mailbox, or `-` to read standard input:

    stet build
    tmp/main examples/net.mbox

```text
Bulletin 42 from W1AW: 3 copies
  Earliest arrival: 2027-01-05T14:05:00Z (message 2)
  Paths:
    confirmed    K1ABC*,N2XYZ* (message 1)
    confirmed    KB1DEF*,WIDE2-1 (message 2)
    void         K1ABC,W3QRS* (message 3)
  Text (messages 1, 2):
    | Shelter open at Lincoln School, 150 beds.
  Differing text (message 3):
    | Shelter open at Lincoln School, 15 beds.

Unreadable messages:
  message 4 "Lunch?": it doesn't give both a bulletin number and an originating station

4 messages: 3 copies of 1 bulletin, 1 unreadable
```

Messages are numbered by their place in the mailbox, and a star marks a used hop. Each path has one of
three standings:

- It's **void** if it lists a used hop after an unused one.
- It's **confirmed** if some copy lists it, and all of that copy's paths are readable, aren't void and
  name the same used hops. So if a trace and a hop log disagree, their copy confirms neither.
- Otherwise it's **unconfirmed**.

The exit code is 0 if everything was read. It's 1 if the report names an unreadable message, trace, hop
log or block of routing lines, as the one above does. It's 2 for a wrong command line or a mailbox that
can't be read, and 3 if the report couldn't be written.

## What it reads

- **The number and the station** come from the headers `X-Bulletin-Number` and `X-Origin-Station`, or
  else from a subject that begins `Bulletin 42 de W1AW` or `Bulletin 42 from W1AW`, apart from
  punctuation around either.
- **The trace** is a header such as `X-Gateway-Trace: K1ABC*,WIDE2-1`. Each used hop needs its own star,
  so `K1ABC,N2XYZ*` is void, though many packet monitors write that to mean that both were used.
  Several such headers make one path, from the bottom up. If there's none, each header such as
  `Received: … by K1ABC with AX25` or `via AX25` is a used hop. The trace is unreadable if more than
  punctuation is joined on, as in `AX25/1200`.
- **A hop log** is an attachment of type `text/x-hop-log`, or with a name such as `hops-42.log`, `Hop.log`
  or `hoplog.txt`. Each line is `CALL used` or `CALL unused`, and may go on with a remark. A line that
  begins with `#` is a comment.
- **The arrival** is the date on the top `Received` header, or else on the `From ` line that begins the
  message in the mailbox.
- **The text** is the body and any other attached text, which is of a `text/` type or named `.txt`. Line
  endings, spaces at the end of a line, and blank lines before and after each part don't count.

A file that's uuencoded in a plain body counts as attached. If it's cut off, what's below it is text,
and if it's a hop log, that log is unreadable.

Any other part, such as a PDF, a logo or an attached message, isn't opened or compared. Unless it's
blank or another version of the body, it's named at the end of the record, as in
`Not read: ics213.pdf (messages 1, 2)`, so that you can open it by hand.

These formats are our own choice, and haven't met a real export. Try them on one before you rely on
the report. NOTES.md has the finer rules.

## Brief paths

Senders ask for relays by aliases such as `WIDE2-1`, and the unused ones stay in the trace. `--brief`
leaves those out of the paths listed, so that `K1ABC*`, `K1ABC*,WIDE2-1` and `K1ABC*,WIDE1-1,WIDE2-2`
share a line:

    tmp/main --brief examples/aliases.mbox

```text
Bulletin 42 from W1AW: 5 copies
  Earliest arrival: 2027-01-05T14:20:00Z (message 1)
  Paths:
    confirmed    K1ABC* (messages 1, 3, 4)
    confirmed    direct (message 2)
    void         WIDE1-1,K1ABC* (message 5)
  Text (messages 1, 2, 3, 4, 5):
    | Shelter open at Lincoln School, 150 beds.

5 messages: 5 copies of 1 bulletin, 0 unreadable
```

An alias is `WIDE`, `TRACE` or `RELAY` in any case, then perhaps one digit, then perhaps `-` and one
digit. A used one stays, and so does any other unused hop. A shared line is confirmed if any of its
paths is. If nothing is left of a path, it's `direct`: the gateway heard that copy with no relay.

A path that's void only because of its aliases keeps those before its last used hop, so that it can't
pass for a real route. The option changes no other line and no exit code.

## Packet bulletin boards

Each packet bulletin board that passes a bulletin on adds a routing line above its text, so the newest
comes first:

    R:270105/1455Z @:N2XYZ.#NY.USA.NOAM #:123 [Albany]
    R:270105/1410Z 4471@K1ABC.#CT.USA.NOAM

These lines are just text, unless you give `--bbs`, which can go with `--brief`. Then such a block,
down to the next blank line, is one more path of its copy, and is left out of the text. A bottom line
from the bulletin's own station is no hop.

    tmp/main --bbs examples/boards.mbox

```text
Bulletin 42 from W1AW: 2 copies
  Earliest arrival: 2027-01-05T15:00:00Z (message 1)
  Paths:
    confirmed    K1ABC*,N2XYZ* (message 1)
    confirmed    W3QRS* (message 2)
  Slowest leg: K1ABC to N2XYZ, 45 min (message 1)
  Clock runs backward: message 2
  Text (messages 1, 2):
    | Shelter open at Lincoln School, 150 beds.

2 messages: 2 copies of 1 bulletin, 0 unreadable
```

A leg is two adjacent lines that both have a real time with a `Z`. One that ends before it starts is
never the slowest, and its copy is named after `Clock runs backward`.

If a block has a line that isn't a routing line, its copy is named after `Unreadable routing lines`.
That block gives no path or leg and stays in the text, and its copy confirms nothing.

## What's proved, and what's tested

The proofs are mostly about how copies are merged, and take what was read from each message as given.
**Reading is only tested.** That means finding a message's number, station, arrival, hops and routing
lines, and choosing and decoding the parts that make up its text. So a hop or a part that's overlooked
can still give a wrongly confirmed path, or hide a difference, as the limits below show. Printing the
report and the exit code are only tested too, and the proofs don't rule out a crash.

These are proved:

- A path is void exactly when it lists a used hop after an unused one, and a void path is never
  confirmed. Any other is confirmed exactly when it meets the rule under "Running it".
- Two copies share a record exactly when their numbers and stations match after case folding.
- A record's earliest arrival is one of its copies' arrivals, and none of them is earlier. In a tie,
  the first in the mailbox is named.
- Each message that was found is in exactly one record or in the unreadable list.
- A record has each of its copies' paths, texts and names of unread parts once, and no others. Beside
  each are just the messages that have it, once each and in order.
- A text is the common one exactly when it has more copies than every other. All the others are
  listed as differing.
- Tidying a text for comparison changes only white space. If a part has a `�`, the bytes that were sent
  are compared too, apart from white space. Which white space is ignored is only tested.
- When messages that ran together in the mailbox are split apart, no byte is lost, and each piece
  counts as one message. Recognizing where a message begins, and that one is cut short, are only tested.

With `--brief`:

- A path loses its unused aliases, and keeps its other hops in order. It keeps an unused alias only if
  it would stop being void without them. Which calls are aliases, and which of them such a path keeps,
  are only tested.
- Paths that are shortened alike share one line, which names just their copies. It's void exactly when
  the full paths are, and confirmed exactly when one of them is.

With `--bbs`:

- A message has the same number, station and arrival as without the option, or is unreadable for the
  same reason.
- A readable block's hops are its calls in order, all used, less the first if that's the bulletin's own
  station. Its legs are exactly its pairs of adjacent lines with known times. Reading it from the
  bottom up, the order of its legs, and leaving it out of the text are only tested.
- The slowest leg belongs to the copy that's named, and no leg is longer. In a tie it's the first such
  leg of the first such copy. It never runs backward, and there's one whenever some leg doesn't.

The tests compare the whole report and the exit code with a separate, simple model, on generated
mailboxes that include damaged mail. They also check that no part of a generated message is overlooked,
and what becomes of sample messages that are cut off at any byte.

To check all this yourself, run `stet prove --thorough` and then `stet test --thorough --scripts`.

## Limits

The report and the exit code give no warning of these, unless it says so below.

### A route can be wrongly confirmed

- A radio hop isn't seen if its header says neither `with AX25` nor `via AX25`, or if the copy also has
  an `X-Gateway-Trace`, even one that contradicts it.
- A hop log that isn't recognized is compared as text or named as not read, and the trace is confirmed
  without it. That happens to `route.txt`, to `hops-K1ABC/4.log` because of its slash, and to a part
  that has `name=hops.log` but `filename=ATT00001.txt`.
- A uuencoded hop log is just text if its `begin` line is garbled or says `begin-base64`, or if it's in
  HTML, in UTF-16 or in an attachment.
- A hop log can lose hops and still look whole. That happens if noise joins its lines, or if it's in
  base64 and is cut at the end of a line.
- Any word can pass for a station. `X-Gateway-Trace: none` gives `confirmed NONE`, `by unknown with AX25`
  gives `UNKNOWN*`, and a hop log's heading `Hops used` adds `HOPS*`.
- A trace header that's given twice lists its hops twice, as in `K1ABC*,K1ABC*`.
- With `--bbs`, a blank line among the routing lines ends the block, and so does a doubled line ending,
  CR CR LF. The hops above it are confirmed alone, and the lines below it make the text differ.

### A difference can be hidden or invented

- Only one version of a body is compared, so copies whose plain versions match have the same text,
  whatever their HTML says. That holds even if the plain one is only a no-break space or a block of
  routing lines. With `--bbs`, such a block leaves the text empty.
- The rest of a subject isn't compared or shown, so `Bulletin 42 de W1AW: Evacuate now` can have the same
  text as `Bulletin 42 de W1AW: Do not evacuate`. Anything before a multipart's first part or after its
  last is ignored too.
- The names of text files, and where each one ends, aren't compared or shown. So two files can swap
  names unnoticed. Uuencoded ones are shown after the whole body, away from the words that introduce them.
- All that follows a routing line's address is a remark, and `--bbs` doesn't show it. That includes
  any line that noise has joined to it.
- Words that happen to be valid uuencoding can be taken for part of a file. That takes a line above
  them such as `begin 644 map.gif` or `begin 0600 UTC`, and no lower-case letter. With only blank
  lines between such a line and `end`, both are taken for an empty file.
- A message that isn't multipart looks whole if it's cut at the end of a line of its body. It then
  has a shorter text, and lacks the rest of any hop log that was in that body.
- Rewrapped text differs, even with `format=flowed`.
- Two texts with different noise in ISO-2022-JP are listed as differing, but can be printed alike.
- A message that's in the export twice counts as two copies, and one that's only marked as deleted
  counts too. So one mail can outvote another, and make a wrong text the common one.

### Copies can be wrongly split or merged

- A message with two subjects is filed under the first, even if they name different bulletins.
- If a write is interrupted just after the indent of a folded header, the next message is fused with
  that one. The copy has the first one's subject, the second one's text, and one route made of both
  traces, which may be confirmed.
- A message becomes part of the one before it if its `From ` line isn't one that NOTES.md lists. That
  happens to `From root` with no header below it. In the middle of a line, it also happens if there's
  no date, or if the date names a zone such as `EST`.
- In an export that doesn't quote the `From ` lines of a body, as mutt's and Dovecot's don't, a line
  such as `From 14:00 on 7 Jan 2027`, or `From W1AW` above `To: All`, ends its message early. The rest
  is read as another message, which is usually listed as unreadable.
- A no-break space after a subject's call sign becomes part of the station. That splits the bulletin
  into two records, whose headings may look alike.
- `Bulletin 7 from I-95 North` and `Bulletin 7 from I-95 South` merge, since `I-95` passes for a call sign.
- A header isn't checked against the subject. With `X-Bulletin-Number: 7`, the subject
  `Bulletin 8 from K1ABC` is filed as bulletin 7 from K1ABC.

### A time can be wrong

- A top `Received` date that isn't in mail's usual form gives way to the date on the `From ` line, which
  may be much later. That happens to `2027-01-05T14:00:00Z`, to `14:00:00.123`, and to a date with a `;`
  after it.
- The date on a `From ` line is taken as UTC unless it has a zone. If an export writes local time
  there, a copy with no usable `Received` date is hours off, and may wrongly be named as the earliest.
- A `Received` date of 1 January 1970 is taken as real, and so is named as the earliest.
- Boards' clocks are taken on trust. One that's wrong, or that puts a `Z` on local time, can make a leg
  look slow or hide a real delay, and is only noticed if it makes a leg end before it starts.

## Large mailboxes

Every copy's text is kept in memory. A 590 MB mailbox of 500,000 messages took about 5 seconds and
830 MB. With a block on every message, `--bbs` takes about a third longer.
