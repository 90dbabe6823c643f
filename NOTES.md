# Notes

## Open questions
- **Should a damaged text file make its whole message unreadable?** It does, whether it's attached or
  is a uuencoded `notes.txt` that's cut off after some lines, since its text can't be compared. The
  message is listed and the exit code is 1, so we don't count that as hiding the body under rule 12.
  But the body isn't shown. The copy could instead be kept, with the file named as not read.

## Rules that must always hold
1. A path that lists a used hop after an unused one is void, and is never a confirmed route.
2. Two copies share a record only when their bulletin numbers and station calls match exactly after
   case folding, and then they always do.
3. A record's earliest arrival is the arrival of one of its copies, and no copy arrived before it.
4. Every message lands in exactly one record or in the list of unreadable messages.
5. A record lists each path of its copies once, and no other path. It names beside each path just the
   copies that list it. With `--brief`, that holds of the paths as they're shown.
6. A copy whose text differs from the rest is always pointed out, and no other copy is. Each copy is
   named under its own text alone.
7. A blank part is blank in every transfer encoding.
8. Each part of a readable copy that isn't blank is compared as text, is another version of the body,
   is read as a hop log, or is named as not read.
9. With `--bbs`, a readable block never makes two texts differ, and leaving it out never hides any
   other difference.
10. `--bbs` never changes which record a message lands in, whether it's unreadable, or any arrival.
11. `--brief` changes only the lines that list paths, and never the exit code.
12. No file, whole or damaged, hides the words of the body.
13. Sending a plain body in another transfer encoding never changes the report.

## Other rules
- The formats in README.md are our own choice, and they stand.
- Each used hop needs its own star. So `K1ABC,N2XYZ*` is void, though many packet monitors write that
  to mean that both were used.
- A trace and a hop log that disagree are both listed, and their copy confirms neither.
- If no text has more copies than every other, all the texts are listed as differing.
- Records, paths and differing texts are in the order that the mailbox first has them. A record
  spells its number and station as its first copy does.
- Case folding is Unicode's, and nothing else is evened out: `042` isn't `42`, and `W1AW-0` isn't
  `W1AW`.
- A subject may begin with list tags such as `[net]`, and its number has to have a digit. `Re:` and
  `Fwd:` subjects name no bulletin, and attached messages aren't searched.
- A subject's station is a call sign, which has a digit after a letter, or else one word that's last
  or right before a colon, as in `Bulletin 7 de EOC: Flood`. So `Bulletin 7 from Shelter 1` names no
  bulletin: a station of several words needs its `X-Origin-Station` header.
- Punctuation around a subject's number or station isn't part of it, as in `#42`, `[42]`, `“W1AW”` and
  `W1AW- Flood`. It may stand apart from a number or a call sign, as in `# 42`. A call sign also ends at
  a comma, colon, semicolon, `(`, long dash or ellipsis, `...` or `…`. Marks inside stay, as in
  `W1AW-7`. So does a bracket whose partner is inside, as in `42[a]`, and a `?` on a number, which may
  stand for a lost digit. The `X-` headers are taken as they stand.
- A message is unreadable if it lacks a number or a station, gives two different ones in its headers,
  has a garbled one, or has text whose transfer encoding is damaged or unknown.
- It's also unreadable if its MIME is malformed or cut short, or has over 1 MiB of header, 10,000
  parts or 100 levels, since the missing piece might have voided its path. A malformed attached
  message makes its copy unreadable too, even if it's only an unencoded line of spaces.
- A message is cut short, and so unreadable, if no blank line follows its header or its last line has
  no ending. That includes the last message of a file that doesn't end with a line ending.
- One blank line at the end of a message belongs to the mailbox, and isn't part of its body.
- A damaged trace or hop log gives no path, but its copy still counts for arrival and text. One that
  lists no hops gives no path either, and isn't damage.
- `via AX25` in a `Received` header counts just as `with AX25` does, and a header that says both is
  one hop. Either is ignored in a comment, but if that comment is never closed, the trace is damaged.
- Punctuation around `AX25` or `AX.25` is ignored, as in `with AX25:`, `via [AX25]` and `with (AX25)`.
  If more is joined on at either end, as in `AX25/1200`, `AX25UI` or `KISS/AX25`, the trace is damaged.
  A comma, semicolon, parenthesis, backslash or `"` ends a word there, as a space does.
- Punctuation is any of Unicode's punctuation marks and symbols, other than `�`.
- A hop's call is ASCII letters, digits and `-/.#_`, and is shown in upper case. Paths are distinct if
  any call or mark differs, even on an unused hop. A path with only unused hops can be confirmed: the
  gateway heard that copy directly.
- A file is a hop log if a run of ASCII letters in its name, in any case, is `hops` or `hoplog`, or
  is `hop` with `log` as the next run. So `hops-42.log` and `Hop.log` are hop logs, and
  `workshops.txt` and `last-hop.txt` aren't. Each hop log is a path of its own.
- Times are shown in UTC. A `Received` date with no known zone isn't used, and nor is the `Date`
  header. A `From ` line's date is UTC unless it has a zone. It's unknown if that zone is, or if
  it's before 2 January 1970.
- A copy with no arrival time is named, and has no part in the earliest arrival. If two copies tie for
  that, the first in the mailbox is named.
- Bytes that aren't valid in a text's charset are shown as `�`, and don't make it unreadable. A part
  with `�` in it is also compared by the bytes that were sent, and each of its lines that isn't UTF-8
  is shown again after `As sent:`, with bytes such as `\xE9` spelled out.
- A part is blank if it has only ASCII white space: as it stands, once its transfer encoding is
  undone, or in its charset. Damaged base64 isn't blank. A no-break space is text, so the HTML beside
  a plain version that has only that isn't compared.
- Of several versions of a body, only the plain one is compared, unless it's blank. HTML and other
  marked-up text is compared and shown as its source.
- A record ends with a `Not read:` line for each distinct name of a part that isn't read, in the
  order that its copies first have them. The name is the file's exactly as spelled, with any folders,
  or else the part's type. These lines change no path's standing, no text and no exit code.
- A part of a `multipart/alternative` is another version of the body, whatever its type, if another
  version's text is compared. But one that has a file name or is marked as an attachment is a file,
  and has no say in which version that is. If it's text, it's compared as any attached text is.
- Elsewhere, plain text or HTML that has a name is a body like any other if it's alone or the first
  part of its multipart, not counting blank parts and hop logs. A later one is a file.
- An unquoted line that begins `From ` begins a message if the rest of it has a time and a year, is
  just an address or `MAILER-DAEMON`, is empty or begins with a lone dash. Any other does if the lines
  right below it are header fields, and one is `Return-Path`, `Received`, `Message-ID`, `Date`, `From`,
  `To`, `Subject`, `Content-Type` or one of the three `X-` headers in README.md. Otherwise it's text.
  So an unquoted `From W1AW` above `To: All` begins a message.
- Where a line is byte order marks and then a separator, as when exports are joined, the mailbox is
  read as if they weren't there. Before any other line below the first separator, a mark is text.
- In the middle of a line, as after an interrupted write, `From SENDER Tue Jan  5 15:00:00 2027` begins
  a message if a header field is below it. The message before it is then cut short, so one that a
  sender forges this way always leaves a sign. It's only a quotation after nothing but `>` and spaces,
  or after a field name that ends in `-Line` or `-From`.
- `Content-Length` is ignored, since a sender could use it to hide the next message. So in an export
  that doesn't quote `From ` lines (mutt, Dovecot), a body line such as `From 14:00 on 7 Jan 2027`, or
  `From W1AW` above `To: All`, ends its message early, and the rest is read as another message.
- Control characters in mail, other than tabs, are shown as `�`, and so are line separators and marks
  that change the direction of text. Each line of text that has one is shown again after `As sent:`,
  as its UTF-8 bytes. In a noisy part whose charset isn't UTF-8, it may also be shown as it was sent.

## Rules for uuencoded files
- They're looked for in a plain body, and in each plain version of one, once its transfer encoding is
  undone. One starts at a line of `begin`, a mode of three to six octal digits, and a name. It's a part
  of its own, so a version that has nothing else is blank.
- A file is cut off at its first line before `end` that's neither blank nor uuencoded, or else where
  the body ends. That line and the rest are text, any `end` included, and the file is damaged. If it
  has no lines but blank ones, its `begin` line is just text too. A hop log that's cut off is
  unreadable, even then.
- A line is uuencoded if it has only characters from space to `` ` ``, and as many as its first calls
  for. It may lack its padding, or have up to two more as a checksum. So `150 MEALS` isn't.
- Lines may be shorter still, as when a gateway strips their spaces, only in a file that has no `` ` ``
  and is in perfect shape: lines that begin with `M`, perhaps one for fewer bytes, a blank one, and `end`.

## Rules for `--bbs`
- A part that's compared as text has a block if, once decoded, its first line that isn't blank begins
  with `R:` and a digit. The block ends at the next blank line, or the part's end. Lines end in LF,
  CR LF or CR, and a blank one has only ASCII white space.
- A plain version that's only a block isn't blank, so the HTML beside it isn't compared. If the block
  is readable, that version's text is empty.
- A file that's uuencoded in a body is a part of its own. It ends a block right above it, and what's
  below it is only text.
- A routing line is `R:`, six digits, `/`, four digits, perhaps `Z` or `z`, spaces or tabs, and then
  `@:ADDRESS` or `DIGITS@ADDRESS`. The address ends at a space, a tab or the line's end, and the rest
  is a remark. Its call is what's before any dot, under the rules for a hop's call.
- Each block is one more path of its copy, after its trace and hop logs, in the order that the message
  has them. It's read from the bottom up, and every hop is used. Its bottom call is no hop if it's the
  bulletin's own station after case folding. A block with no hops left gives no path, and isn't
  damage. A block confirms, agrees and disagrees as a hop log does.
- A part with a readable block has the text that it would have if it had been sent without the block
  and the blank lines above it and the one below it. So noise in a remark isn't shown, and doesn't
  sway the guess at a charset that the part doesn't name.
- If any line of a block isn't a routing line, the block gives no path or leg and stays in the text,
  its copy confirms nothing, and the exit code is 1. The same goes if its part is noisy and its charset
  hides one of its line endings, as ISO-2022-JP and UTF-7 can, since a remark could then hide text.
- A line's time is YYMMDD/HHMM in UTC, in 2000 to 2099. It's unknown if it lacks the `Z` or doesn't
  exist, as `2400` doesn't, but the hop still counts.
- A leg is two adjacent lines of a readable block that both have known times, the sender's included.
  It counts even if its copy confirms nothing.
- The slowest leg is the longest of any copy, even if that's 0 min. A tie goes to the first block in
  the mailbox, and its first leg travelled. A leg that ends before it starts is never the slowest, and
  its copy is named once after `Clock runs backward`. Neither line changes a standing or the exit code.

## Rules for `--brief`
- An alias is `WIDE`, `TRACE` or `RELAY` in any case, then perhaps one digit, then perhaps `-` and one
  digit, and nothing more. A path is shown without its unused aliases, and as `direct` if nothing is
  left. Its copy still has a path.
- A void path stays void. If only aliases make it so, those before its last used hop stay, so
  `WIDE1-1,K1ABC*,WIDE2-1` is shown as `WIDE1-1,K1ABC*`, on a `void` line of its own. But
  `W3QRS,WIDE1-1,K1ABC*` is shown as `W3QRS,K1ABC*`, which is still void.
- Paths that are shown alike share a line, where the first of them would have gone. It names each of
  their copies once, in order, and is confirmed if any of them is.
