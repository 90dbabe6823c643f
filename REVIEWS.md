# Reviews

Of the numbered bugs below, 7 and 9 are still open. So is the last form of bug 5, which has only a
blank line, and the trace that bug 8 confirms beside a noisy `begin` line. README.md gives those two
as limits. The others are fixed.

## 2027-01-07, of 9b53c7b

**Tried,** on the built program: odd subjects, `Received` headers and separator dates, uuencoded
files, prose that looks like them, `--bbs` blocks, `--brief`, and the limits in README.md. Also a
mailbox that's empty, doubled, linked, in CR LF or piped a byte at a time, the program's own output,
and a full disk. Each part of 12,000 random MIME trees was looked for in the report, which found
bug 1. In 12,000 randomly damaged mailboxes nothing panicked, and `--brief` changed only path lines.
Twenty kinds of large input, up to 150 MB or 200,000 messages, each took under 3 seconds.

No bug was found in `--brief` or in a proved rule. All five below are in reading a message, and all
exit with 0. Unless it says otherwise, each message begins with these lines and ends with a blank one:

    From gw@example.org Tue Jan  5 15:00:00 2027
    Subject: Bulletin 42 de W1AW

### Bug 1. A named text file in a `multipart/alternative` hides the body
Send this, and a second copy that says `15 beds`:

    Content-Type: multipart/alternative; boundary=b

    --b
    Content-Type: text/plain

    Shelter open, 150 beds.
    --b
    Content-Type: text/plain; name=supplies.txt

    Bring cots.
    --b--

- **Right:** two differing texts, each with its body and the file. NOTES.md says that such a part with
  a file name is a file, and not a version of the body. Rules 6 and 8 apply.
- **Got:** `Text (messages 1, 2):` and only `Bring cots.` Neither body is shown or named.

The same happens with `Content-Disposition: inline; filename=supplies.txt`, and with an HTML body. It's
right if the file is marked `attachment`. A milder form: if the file is `text/csv; name=supplies.csv`,
it's named under `Not read`, so copies that differ in it share a text. README.md says that it's
compared, as it is in a `multipart/mixed`.

### Bug 2. A uuencoded hop log is missed if the body has a transfer encoding
Give a message `X-Gateway-Trace: K1ABC*` and this body, whose log is `N2XYZ unused`, `K1ABC used`.
Send it as it stands, then in quoted-printable, then in base64, as a relay may re-encode it:

    Shelter open.
    begin 644 hops.log
    83C)865H@=6YU<V5D"DLQ04)#('5S960*
    `
    end

- **Right:** one text, with `unconfirmed K1ABC*` and `void N2XYZ,K1ABC*` for all three, as the first
  gives alone. NOTES.md says that a file that's uuencoded in a body is a part of its own.
- **Got:** `confirmed K1ABC* (messages 1, 2, 3)`, and the void path for message 1 only. The uuencoded
  lines are in the common text, and message 1 is said to differ.

### Bug 3. A radio hop is dropped if a colon or a full stop follows `AX25`

    Received: from N2XYZ by W3QRS with AX25; Tue, 5 Jan 2027 14:20:00 +0000
    Received: from K1ABC by N2XYZ with AX25: Tue, 5 Jan 2027 14:10:00 +0000
    Received: from W1AW by K1ABC with AX25; Tue, 5 Jan 2027 14:00:00 +0000

- **Right:** `K1ABC*,N2XYZ*,W3QRS*`, or an unreadable trace. README.md's limit covers only a header
  that says neither `with AX25` nor `via AX25`, and this one says it.
- **Got:** `confirmed K1ABC*,W3QRS*`, a route that the copy never took.

The hop is also dropped for `with AX25.`, `with AX25/1200` and `with [AX25]`.

### Bug 4. Some punctuation in a subject splits a bulletin
Send `Subject: Bulletin 42 de W1AW` with `150 beds`. Then send `Bulletin #42 de W1AW` and
`Bulletin 42 de W1AW?`, each with `15 beds`.

- **Right:** one record of three copies, with a differing text. NOTES.md says that punctuation around
  the number or the station isn't part of it.
- **Got:** three records, for `42 from W1AW`, `#42 from W1AW` and `42 from W1AW?`. No text is said to
  differ.

The marks are also kept in `[42]`, `[W1AW]`, `'W1AW'`, `“W1AW”`, `W1AW…`, `W1AW- Flood` and
`W1AW...Flood`, though `W1AW!` and `W1AW,flood` give `W1AW`.

### Bug 5. Prose between `begin 0600 …` and `end` is taken for a file
This needs unusual wording. Send this body, and a second copy that says `15 MEALS`:

    Meals:
    begin 0600 UTC
    150 MEALS
    end

- **Right:** two differing texts, by rule 6. These lines aren't a valid uuencoded file.
- **Got:** `Text (messages 1, 2):` with only `Meals:`, and `Not read: UTC (messages 1, 2)`.

With a blank line in place of `150 MEALS` there's no sign at all, so copies that say
`begin 0600 Tuesday` and `begin 0600 Friday` are the same.

### For the owner to decide
These follow README.md or NOTES.md, or aren't ruled out there, but could mislead. Each was seen, with
exit code 0.

- **A wrong earliest arrival.** A top `Received` date such as `2027-01-05T14:00:00Z`, or one with
  `14:00:00.123` or a closing `;`, gives way to the `From ` line's date with no sign. A copy that came
  at 14:00 and was stored at 15:00 lost to one that came at 14:30. And a `Received` date of
  1 January 1970 is taken as real, though it isn't on a `From ` line.
- **Two stations in one record.** `Bulletin 7 from I-95 North` and `Bulletin 7 from I-95 South` merge,
  since `I-95` passes for a call sign. And `X-Bulletin-Number: 7` with the subject
  `Bulletin 8 from K1ABC` is filed as bulletin 7 from K1ABC.
- **A route confirmed on part of its evidence.** That happens with a void hop log named `route.txt`,
  and with a base64 hop log that's cut at the end of one of its lines inside a whole multipart. With
  `--bbs`, a blank line among the routing lines confirms the hops above it alone, and makes the text
  differ.
- **A route confirmed with a hop twice.** `X-Gateway-Trace: K1ABC*` given twice is `K1ABC*,K1ABC*`.
- **A difference that isn't shown.** Copies whose HTML says 150 and 15 have the same text if both plain
  versions say `See HTML`, or with `--bbs` are only a block. Words that are joined to a routing line,
  as in `R:270105/1455Z @:N2XYZ [Albany] DO NOT ENTER`, vanish with `--bbs`.
- **A copy swallowed.** After an interrupted write, a separator in the middle of a line is missed if its
  date names a zone, as `Tue Jan  5 15:00:00 EST 2027` does. That message and its void trace become
  text of the one before. A plain message that's cut at the end of a line looks whole.

## 2027-01-07, second review, of 97b69c3

The code is the same as in the review above, so its five bugs are still open. The numbers go on from
there.

**Tried,** on the built program, where that review didn't look: damaged and cut uuencoded files, named
bodies, encoded file names, other kinds of multipart, repeated and folded headers, and spaces that
aren't ASCII. Also one text in 28 charsets, three line endings and two transfer encodings, with and
without a block; 70 forms of date, on both kinds of line; 1,504 case foldings, against Python's; and
the command line, closed streams, and exports in the wrong format. Twenty hostile inputs of up to
27 MB each took under 2 seconds, though a 620 kB message of 20,000 uuencoded files under a 20 kB
header took 1.2 GB. Nothing panicked. Of the charsets, only UTF-32 isn't decoded.

Again no bug was found in `--brief` or in a proved rule. All seven below are in reading a message, and
all exit with 0. Messages begin and end as in the review above, unless it says otherwise.

### Bug 6. One noisy byte in a short uuencoded hop log confirms the trace
Give a message `X-Gateway-Trace: K1ABC*` and this body. It's bug 2's void log, with `83c` for `83C`:

    Shelter open.
    begin 644 hops.log
    83c)865H@=6YU<V5D"DLQ04)#('5S960*
    `
    end

- **Right:** `unconfirmed K1ABC*`, `Unreadable hop log` and exit code 1, since README.md confirms a
  path only if the copy's hop logs are all readable. That's what comes if the byte is dropped, or if
  the noise hits one line of a log of two.
- **Got:** `confirmed K1ABC*`, and the four lines as text.

The same happens for `c`, `~`, NUL or `\xE9` anywhere in that line, and if the file is cut right after
its `begin` line. One line holds 45 bytes, so a log of up to three hops often has no more.

### Bug 7. A message whose subjects name two bulletins is filed under the first
Add `Subject: Bulletin 43 de W3QRS` below the usual subject. An interrupted write can cause that, if it
stops after the indent of a folded header. This is the whole mailbox:

    From gw@example.org Tue Jan  5 15:00:00 2027
    Subject: Bulletin 42 de W1AW
    X-Gateway-Trace: K1ABC*
    Received: from gw.example.org
     From gw@example.org Tue Jan  5 15:00:00 2027
    Subject: Bulletin 43 de W3QRS
    X-Gateway-Trace: N2XYZ*

    Road closed.

- **Right:** an unreadable message, and exit code 1. NOTES.md says so of one that gives two different
  numbers or stations in its headers.
- **Got:** one copy of bulletin 42, with bulletin 43's text and `confirmed N2XYZ*,K1ABC*`, a route that
  neither took. Bulletin 43 isn't mentioned.

### Bug 8. Text below a cut uuencoded file is lost if an `end` line comes later
Send this body, and a second copy that says `15 beds`. Unlike in bug 5, the file is real, and the lost
text is ordinary:

    begin 644 map.gif
    M1TE&.#EA>'AX>'AX>'AX>'AX>'AX>'AX>'AX>'AX>'AX>'AX>'AX>'AX>'AX

    Shelter open, 150 beds.
    end

- **Right:** two differing texts, by rule 6. The sentence is kept as text if the last line is left off.
- **Got:** `Text (messages 1, 2): empty` and `Not read: map.gif (messages 1, 2)`.

The `end` may also be that of a hop log whose `begin` line is noisy. Then the text and the log both
vanish, and the trace is confirmed.

### Bug 9. A no-break space in a subject splits a bulletin into records that look alike
Send the usual subject with `150 beds`, and this one with `15 beds`:

    Subject: =?utf-8?Q?Bulletin_42_de_W1AW=C2=A0?=

- **Right:** one record, with differing texts. The station is the call sign, and the same space is
  dropped from the end of `X-Origin-Station`.
- **Got:** two records, `Bulletin 42 from W1AW:` and `Bulletin 42 from W1AW :`. No text is said to
  differ.

It also happens with that space before `: Flood`, as French has it. Before `Flood` alone, it makes the
station `W1AW Flood`.

### Bug 10. A subject's number loses its closing bracket
Send `X-Bulletin-Number: 42(a)` with `150 beds`. Then send `Subject: Bulletin 42(a) de W1AW`, without
that header, with `15 beds`.

- **Right:** one record, by rule 2. The bracket is part of the number, and isn't around it.
- **Got:** records for `42(a)` and `42(a`. No text is said to differ.

### Bug 11. A body that has a name and a uuencoded file is compared twice
Send bug 2's body three times, and give the first `Content-Disposition: inline; filename=b.txt`.

- **Right:** one text, `Shelter open.`, by rule 6.
- **Got:** message 1 differs. It has `Shelter open.` twice, and then the uuencoded lines.

`Content-Type: text/plain; name=b.txt` doubles it too. With `attachment` for `inline` it isn't doubled,
but the void log is missed and a trace is confirmed.

### Bug 12. A UTF-16 body in quoted-printable gains a stray character
This is rare in mail. Send this, and the same bytes in base64, which are `TwBLAA==`:

    Content-Type: text/plain; charset=utf-16le
    Content-Transfer-Encoding: quoted-printable

    O=00K=00=

- **Right:** one text, `OK`, by rule 6. That's what the message gives if it ends the file, with no blank
  line after it.
- **Got:** it differs, as `OK�`.

### For the owner to decide
These follow README.md or NOTES.md, or aren't ruled out there, but could mislead. Each was seen, with
exit code 0.

- **Files' names and edges aren't compared or shown.** A copy with `Lincoln` in `open.txt` and `Adams`
  in `closed.txt` has the same text as one with the names swapped, and a line can move from one file to
  the next unnoticed. Uuencoded text files are also moved to the end, so `Open:`, a file, `Closed:`, a
  file is shown as `Open:`, `Closed:`, `Lincoln`, `Adams`.
- **The rest of a subject isn't compared or shown.** `Bulletin 42 de W1AW: Evacuate now` and
  `Bulletin 42 de W1AW: Do not evacuate`, with no bodies, share `Text (messages 1, 2): empty`.
- **Two copies fused.** If bug 7's subjects are the same, nothing in NOTES.md catches it, since a
  separator after only spaces is a quotation. The two traces make one confirmed route. A tab does the
  same, though NOTES.md doesn't list it.
- **A word taken for a station.** `X-Gateway-Trace: none` gives `confirmed NONE`, which says that the
  copy was heard directly, even above `Received: … by N2XYZ with AX25`. So do `unknown` and `N/A`.
  `by unknown with AX25` gives `confirmed UNKNOWN*`, and a hop log's heading `Hops used` adds `HOPS*`.
- **A route confirmed against other evidence.** `X-Gateway-Trace: K1ABC*` is confirmed though the only
  radio `Received` header says `by N2XYZ`. So is a trace beside a void hop log that's named
  `hops-K1ABC/4.log`, or has `name=hops.log` but `filename=ATT00001.txt`, or is sent as `begin-base64`.
  A log whose lines noise has joined is read as its first hop and a remark.
- **With `--bbs`, doubled line endings cut a route short.** In a body whose lines end in CR CR LF, as a
  second conversion leaves them, only the top routing line is read, and its hop is confirmed alone.
- **One mail can outvote another.** A message that's in the export twice, with one `Message-ID`, counts
  as two copies, so its `15 beds` is the common text and the other's `150 beds` differs. A message that
  Thunderbird has marked as deleted counts too.
- **Texts that differ but print alike.** Noise in ISO-2022-JP is valid UTF-8, so two such texts are
  both shown as `A �`, with no `As sent:` line.
