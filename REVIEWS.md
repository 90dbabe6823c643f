# Reviews

## 2027-01-07, of 9b53c7b

**Tried,** on the built program: odd subjects, `Received` headers and separator dates, uuencoded
files, prose that looks like them, `--bbs` blocks, `--brief`, and the limits in README.md. Also a
mailbox that's empty, doubled, linked, in CR LF or piped a byte at a time, the program's own output,
and a full disk. Each part of 12,000 random MIME trees was looked for in the report, which found
bug 1. In 12,000 randomly damaged mailboxes nothing panicked, and `--brief` changed only path lines.
Twenty kinds of large input, up to 150 MB or 200,000 messages, each took under 3 seconds.

No bug was found in `--brief` or in a proved rule. All five below are in reading a message, and all
exit with 0. Unless it says otherwise, each message begins with these lines and ends with a blank one:

    From gw@example.org Tue Jan  5 15:00:00 2027
    Subject: Bulletin 42 de W1AW

### Bug 1. A named text file in a `multipart/alternative` hides the body
Send this, and a second copy that says `15 beds`:

    Content-Type: multipart/alternative; boundary=b

    --b
    Content-Type: text/plain

    Shelter open, 150 beds.
    --b
    Content-Type: text/plain; name=supplies.txt

    Bring cots.
    --b--

- **Right:** two differing texts, each with its body and the file. NOTES.md says that such a part with
  a file name is a file, and not a version of the body. Rules 6 and 8 apply.
- **Got:** `Text (messages 1, 2):` and only `Bring cots.` Neither body is shown or named.

The same happens with `Content-Disposition: inline; filename=supplies.txt`, and with an HTML body. It's
right if the file is marked `attachment`. A milder form: if the file is `text/csv; name=supplies.csv`,
it's named under `Not read`, so copies that differ in it share a text. README.md says that it's
compared, as it is in a `multipart/mixed`.

### Bug 2. A uuencoded hop log is missed if the body has a transfer encoding
Give a message `X-Gateway-Trace: K1ABC*` and this body, whose log is `N2XYZ unused`, `K1ABC used`.
Send it as it stands, then in quoted-printable, then in base64, as a relay may re-encode it:

    Shelter open.
    begin 644 hops.log
    83C)865H@=6YU<V5D"DLQ04)#('5S960*
    `
    end

- **Right:** one text, with `unconfirmed K1ABC*` and `void N2XYZ,K1ABC*` for all three, as the first
  gives alone. NOTES.md says that a file that's uuencoded in a body is a part of its own.
- **Got:** `confirmed K1ABC* (messages 1, 2, 3)`, and the void path for message 1 only. The uuencoded
  lines are in the common text, and message 1 is said to differ.

### Bug 3. A radio hop is dropped if a colon or a full stop follows `AX25`

    Received: from N2XYZ by W3QRS with AX25; Tue, 5 Jan 2027 14:20:00 +0000
    Received: from K1ABC by N2XYZ with AX25: Tue, 5 Jan 2027 14:10:00 +0000
    Received: from W1AW by K1ABC with AX25; Tue, 5 Jan 2027 14:00:00 +0000

- **Right:** `K1ABC*,N2XYZ*,W3QRS*`, or an unreadable trace. README.md's limit covers only a header
  that says neither `with AX25` nor `via AX25`, and this one says it.
- **Got:** `confirmed K1ABC*,W3QRS*`, a route that the copy never took.

The hop is also dropped for `with AX25.`, `with AX25/1200` and `with [AX25]`.

### Bug 4. Some punctuation in a subject splits a bulletin
Send `Subject: Bulletin 42 de W1AW` with `150 beds`. Then send `Bulletin #42 de W1AW` and
`Bulletin 42 de W1AW?`, each with `15 beds`.

- **Right:** one record of three copies, with a differing text. NOTES.md says that punctuation around
  the number or the station isn't part of it.
- **Got:** three records, for `42 from W1AW`, `#42 from W1AW` and `42 from W1AW?`. No text is said to
  differ.

The marks are also kept in `[42]`, `[W1AW]`, `'W1AW'`, `“W1AW”`, `W1AW…`, `W1AW- Flood` and
`W1AW...Flood`, though `W1AW!` and `W1AW,flood` give `W1AW`.

### Bug 5. Prose between `begin 0600 …` and `end` is taken for a file
This needs unusual wording. Send this body, and a second copy that says `15 MEALS`:

    Meals:
    begin 0600 UTC
    150 MEALS
    end

- **Right:** two differing texts, by rule 6. These lines aren't a valid uuencoded file.
- **Got:** `Text (messages 1, 2):` with only `Meals:`, and `Not read: UTC (messages 1, 2)`.

With a blank line in place of `150 MEALS` there's no sign at all, so copies that say
`begin 0600 Tuesday` and `begin 0600 Friday` are the same.

### For the owner to decide
These follow README.md or NOTES.md, or aren't ruled out there, but could mislead. Each was seen, with
exit code 0.

- **A wrong earliest arrival.** A top `Received` date such as `2027-01-05T14:00:00Z`, or one with
  `14:00:00.123` or a closing `;`, gives way to the `From ` line's date with no sign. A copy that came
  at 14:00 and was stored at 15:00 lost to one that came at 14:30. And a `Received` date of
  1 January 1970 is taken as real, though it isn't on a `From ` line.
- **Two stations in one record.** `Bulletin 7 from I-95 North` and `Bulletin 7 from I-95 South` merge,
  since `I-95` passes for a call sign. And `X-Bulletin-Number: 7` with the subject
  `Bulletin 8 from K1ABC` is filed as bulletin 7 from K1ABC.
- **A route confirmed on part of its evidence.** That happens with a void hop log named `route.txt`,
  and with a base64 hop log that's cut at the end of one of its lines inside a whole multipart. With
  `--bbs`, a blank line among the routing lines confirms the hops above it alone, and makes the text
  differ.
- **A route confirmed with a hop twice.** `X-Gateway-Trace: K1ABC*` given twice is `K1ABC*,K1ABC*`.
- **A difference that isn't shown.** Copies whose HTML says 150 and 15 have the same text if both plain
  versions say `See HTML`, or with `--bbs` are only a block. Words that are joined to a routing line,
  as in `R:270105/1455Z @:N2XYZ [Albany] DO NOT ENTER`, vanish with `--bbs`.
- **A copy swallowed.** After an interrupted write, a separator in the middle of a line is missed if its
  date names a zone, as `Tue Jan  5 15:00:00 EST 2027` does. That message and its void trace become
  text of the one before. A plain message that's cut at the end of a line looks whole.
