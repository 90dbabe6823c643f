# bulletin-audit

Shows an emergency coordinator which route each copy of a radio bulletin took. It reads an mbox
export and prints one merged record for each bulletin: its earliest arrival, every distinct path,
and any copies whose text differs.

    stet build                    # writes tmp/main
    tmp/main examples/net.mbox    # or - for standard input
    tmp/main --bbs net.mbox       # also reads packet bulletin boards' routing lines
    tmp/main --brief net.mbox     # lists a route once, whatever aliases were left over

```text
Bulletin 42 from W1AW: 3 copies
  Earliest arrival: 2027-01-05T14:05:00Z (message 2)
  Paths:
    confirmed    K1ABC*,N2XYZ* (message 1)
    confirmed    KB1DEF*,WIDE2-1 (message 2)
    void         K1ABC,W3QRS* (message 3)
  Text (messages 1, 2):
    | Shelter open at Lincoln School, 150 beds.
  Differing text (message 3):
    | Shelter open at Lincoln School, 15 beds.

Unreadable messages:
  message 4 "Lunch?": it doesn't give both a bulletin number and an originating station

4 messages: 3 copies of 1 bulletin, 1 unreadable
```

Messages are numbered by their place in the mailbox, and a star marks a used hop. A path is:

- **void** if it lists a used hop after an unused one.
- **confirmed** if some copy lists it, and that copy's trace, hop logs and any blocks of routing lines
  are all readable, aren't void and name the same used hops.
- **unconfirmed** otherwise.

The exit code is 0 if everything was read, and 1 if the report names an unreadable message, trace,
hop log or block of routing lines. It's 2 for a wrong command line or a mailbox that can't be read,
and 3 if the report couldn't be written.

## What it reads

| What | Where it comes from |
|-|-|
| Number and station | `X-Bulletin-Number` and `X-Origin-Station`, or else a subject that begins `Bulletin 42 de W1AW` or `Bulletin 42 from W1AW`, apart from punctuation around either |
| Trace | `X-Gateway-Trace: K1ABC*,WIDE2-1`, with a star on **each** used hop. Several such headers make one path, from the bottom up. Without one, each `Received: … by K1ABC with AX25` or `via AX25` is a used hop. If more than punctuation is joined on, as in `AX25/1200`, the trace is unreadable |
| Hop log | An attachment of type `text/x-hop-log`, or with a name such as `hops-42.log`, `Hop.log` or `hoplog.txt`. Each line is `CALL used` or `CALL unused`, and may go on with a remark. `#` begins a comment line |
| Arrival | The date on the top `Received` header, or else on the mbox's `From ` line |
| Text | The body and any other attached text, which is of a `text/` type or named `.txt`, apart from line endings, spaces at the end of a line, and blank lines before and after each part |

A file that's uuencoded in a plain body counts as attached. If it's cut off, what's below it is text,
and if it's a hop log, that log is unreadable.

Any other part, such as a PDF, a logo or an attached message, isn't opened or compared. Unless it's
blank or another version of the body, it's named at the end of the record, to be opened by hand:
`Not read: ics213.pdf (messages 1, 2)`.

These formats are our own choice, and haven't met a real export. Try them on one before you rely on
the report. NOTES.md has the finer rules.

## Brief paths

Senders ask for relays by aliases, and the unused ones stay in the trace. `--brief` leaves those out
of the paths listed, so that `K1ABC*`, `K1ABC*,WIDE2-1` and `K1ABC*,WIDE1-1,WIDE2-2` share a line:

```text
    confirmed    K1ABC* (messages 1, 3, 4)
    confirmed    direct (message 2)
    void         WIDE1-1,K1ABC* (message 5)
```

An alias is `WIDE`, `TRACE` or `RELAY`, then perhaps one digit, then perhaps `-` and one digit. A used
one stays, and so does any other unused hop. A shared line is confirmed if any of its paths is. If
nothing is left of a path, it's `direct`: the gateway heard that copy with no relay.

A path that's void only because of its aliases keeps those before its last used hop, so that it can't
pass for a real route. The option changes no other line and no exit code, with or without `--bbs`.

## Packet bulletin boards

Each board adds a line above the text, newest first:

    R:270105/1455Z @:N2XYZ.#NY.USA.NOAM #:123 [Albany]
    R:270105/1410Z 4471@K1ABC.#CT.USA.NOAM

These are just text, unless you give `--bbs`. Then such a block, down to the next blank line, is one
more path of its copy, here `K1ABC*,N2XYZ*`, and is left out of the text. A bottom line from the
bulletin's own station is no hop. A record may also have these lines:

```text
  Unreadable routing lines: message 3
  Slowest leg: K1ABC to N2XYZ, 45 min (message 1)
  Clock runs backward: messages 2, 4
```

The first names copies whose block has a line that isn't a routing line. That block gives no path or
leg and stays in the text, and its copy confirms nothing. A leg is two adjacent lines that both have a
real time with a `Z`. One that ends before it starts is never the slowest, and its copy is named in
the last line.

## What's proved, and what's tested

The proofs are mostly about how copies are merged, and take what was read from each message as given.
**Reading is only tested:** finding a message's number, station, arrival, hops and routing lines, and
choosing and decoding the parts that make up its text. So a hop or a part that's overlooked can still
give a wrongly confirmed path, or hide a difference. REVIEWS.md has such cases. Printing the report and
the exit code are only tested too, and the proofs don't rule out a crash.

These are proved:

- A path is void exactly when it lists a used hop after an unused one, and a void path is never
  confirmed. Any other is confirmed exactly when it meets the rule at the top of this page.
- Two copies share a record exactly when their numbers and stations match after case folding.
- A record's earliest arrival is one of its copies' arrivals, and none of them is earlier. In a tie,
  the first in the mailbox is named.
- Each message that was found is in exactly one record or in the unreadable list.
- A record has each of its copies' paths, texts and names of unread parts once, and no others. Beside
  each are just the messages that have it, once each and in order.
- A text is the common one exactly when it has more copies than every other. All the others are
  listed as differing.
- Tidying a text for comparison changes only white space. If a part has a `�`, the bytes that were sent
  are compared too, apart from white space. Which white space is ignored is only tested.
- When messages that ran together in the mailbox are split apart, no byte is lost, and each piece
  counts as one message. Recognizing where a message begins, and that one is cut short, are only tested.

With `--brief`:

- A path loses its unused aliases, and keeps its other hops in order. It keeps an unused alias only if
  it would stop being void without them. Which calls are aliases, and which of them such a path keeps,
  are only tested.
- Paths that are shortened alike share one line, which names just their copies. It's void exactly when
  the full paths are, and confirmed exactly when one of them is.

With `--bbs`:

- A message has the same number, station and arrival as without the option, or is unreadable for the
  same reason.
- A readable block's hops are its calls in order, all used, less the first if that's the bulletin's own
  station. Its legs are exactly its pairs of adjacent lines with known times. Reading it from the
  bottom up, the order of its legs, and leaving it out of the text are only tested.
- The slowest leg belongs to the copy that's named, and no leg is longer. In a tie it's the first such
  leg of the first such copy. It never runs backward, and there's one whenever some leg doesn't.

The tests compare the whole report and the exit code with a simple model, on generated mailboxes. Those
have eight texts, up to three hop logs and three other files in a message, damaged traces and hop logs,
and separator lines with no date or with a byte order mark. With `--bbs` they also have blocks of up to
four routing lines, some damaged. Each is run with `--brief` too, to check that it changes only the
lines that list paths. Other tests look for each part of a generated MIME message in the report, send
blank parts in every transfer encoding, and check that a readable block doesn't change a noisy text in
many charsets. Generated bodies with uuencoded files are sent with and without a name and in every
transfer encoding, and where each file stops is compared with a model. Punctuation marks are tried in
pairs around a subject's number and station, and around `AX25`. Sample messages are also cut at every
byte, with and without another message after them.

## Limits

The report and the exit code give no sign of these:

- A message becomes part of the one before it if its separator isn't one that NOTES.md lists, such as
  `From root` when it has no header below it or doesn't begin a line.
- A message that isn't multipart looks whole if it's cut at the end of a line of its body. It then
  has a shorter text, and lacks the rest of any hop log that was in that body.
- Only one version of a body is compared, so copies whose plain versions match have the same text,
  whatever their HTML says. Anything before a multipart's first part or after its last is ignored.
- A plain version that's only a block of routing lines isn't blank, so the HTML beside it isn't
  compared. With `--bbs` its text is shown as empty, whatever the HTML says.
- Words that happen to be valid uuencoding can be taken for part of a file. That takes a line above
  them such as `begin 644 map.gif` or `begin 0600 UTC`, and no lower-case letter. With only blank
  lines between such a line and `end`, both are taken for an empty file.
- A uuencoded file is just text if its `begin` line is garbled, or it's in HTML, in UTF-16 or in an
  attachment. If it's a hop log, the copy's path is confirmed without it.
- A radio hop whose header says neither `with AX25` nor `via AX25` isn't seen. The copy's path is
  confirmed without it.
- The date on a `From ` line is taken as UTC unless it has a zone. If an export writes local time
  there, a copy with no usable `Received` date is hours off, and may wrongly be named as the earliest.
- Boards' clocks are taken on trust. One that's wrong, or that puts a `Z` on local time, can make a leg
  look slow or hide a real delay, and is only noticed if it makes a leg end before it starts.
- All that follows a routing line's address is a remark, and `--bbs` doesn't show it. That includes
  any line that noise has joined to it.

A hop log under another name, such as `route.txt`, is compared as text or named as not read, and the
copy's path is confirmed without it.

Every copy's text is kept in memory. A 590 MB mailbox of 500,000 messages took about 5 seconds and
830 MB. With a block on every message, `--bbs` takes about a third longer.
