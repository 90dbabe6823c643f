# Notes

After the rules that must always hold, this page has only those that SPEC.md and README.md don't give.

## Rules that must always hold
1. A path that lists a used hop after an unused one is void, and is never a confirmed route.
2. Two copies share a record only when their bulletin numbers and station calls match exactly after
   case folding, and then they always do.
3. A record's earliest arrival is the arrival of one of its copies, and no copy arrived before it.
4. Every message lands in exactly one record or in the list of unreadable messages.
5. A record lists each path of its copies once, and no other path. It names beside each path just the
   copies that list it. With `--brief`, that holds of the paths as they're shown.
6. A copy whose text differs from the rest is always pointed out, and no other copy is. Each copy is
   named under its own text alone.
7. A blank part is blank in every transfer encoding, and a plain body gives the same report in every one.
8. Nothing in a readable copy is passed over. Each part that isn't blank is compared as text, is another
   version of the body, is read as a hop log, or is named as not read, and no file, whole or damaged,
   hides the words of the body. The one exception is a damaged text file, attached or uuencoded, which
   makes its whole message unreadable, with exit code 1.
9. `--bbs` never changes which record a message lands in, whether it's unreadable, or any arrival. With
   it, a readable block never makes two texts differ, and leaving one out hides no other difference.
10. `--brief` changes only the lines that list paths, and never the exit code.

## Bulletins and records
- Records, paths, differing texts and the names of parts that aren't read are in the order that the
  mailbox first has them. A record spells its number and station as its first copy does.
- Case folding is Unicode's, and nothing else is evened out: `042` isn't `42`, and `W1AW-0` isn't
  `W1AW`.
- A subject may begin with list tags such as `[net]`, and its number has to have a digit. `Re:` and
  `Fwd:` subjects name no bulletin.
- A subject's station is a call sign, which has a digit after a letter, or else one word that's last
  or right before a colon, as in `Bulletin 7 de EOC: Flood`. So `Bulletin 7 from Shelter 1` names no
  bulletin: a station of several words needs its `X-Origin-Station` header.
- Punctuation is any of Unicode's punctuation marks and symbols, other than `�`. In a subject it may
  stand apart from a number or a call sign, as in `# 42`. A call sign ends at a comma, colon,
  semicolon, `(`, long dash or ellipsis, `...` or `…`. Marks inside stay, as in `W1AW-7`. So does a
  bracket whose partner is inside, as in `42[a]`, and a `?` on a number, which may stand for a lost
  digit. The `X-` headers are taken as they stand.

## Unreadable messages
- A message is unreadable if it lacks a number or a station, gives two different ones in its `X-`
  headers, has a garbled one, or has text whose transfer encoding is damaged or unknown.
- It's also unreadable if its MIME is malformed or cut short, or has over 1 MiB of header, 10,000
  parts or 100 levels, since the missing piece might have voided its path. A malformed attached
  message makes its copy unreadable too, even if it's only an unencoded line of spaces.
- A message is cut short, and so unreadable, if no blank line follows its header or its last line has
  no ending. That includes the last message of a file that doesn't end with a line ending.

## Paths
- A hop's call is ASCII letters, digits and `-/.#_`, and is shown in upper case. Paths are distinct if
  any call or mark differs, even on an unused hop. A path with only unused hops can be confirmed.
- A copy's paths are its trace's, then one for each hop log, and then with `--bbs` one for each block,
  in the order that the message has them.
- A damaged trace or hop log gives no path, but its copy still counts for arrival and text. A trace,
  hop log or block that has no hops gives no path either, and isn't damage.
- A `Received` header that says both `with AX25` and `via AX25` is one hop. Either is ignored in a
  comment, but if that comment is never closed, the trace is damaged.
- `AX.25` counts as `AX25`, and punctuation around either is ignored, as in `with AX25:`, `via [AX25]`
  and `with (AX25)`. More that's joined on damages the trace at either end, as in `AX25UI` and
  `KISS/AX25`. A comma, semicolon, parenthesis, backslash or `"` ends a word there, as a space does.
- A file is a hop log if a run of ASCII letters in its name, in any case, is `hops` or `hoplog`, or
  is `hop` with `log` as the next run. So `workshops.txt` and `last-hop.txt` aren't hop logs.
- With `--brief`, a shared line goes where the first of its paths would have gone. A copy whose path
  is shown as `direct` still has a path.

## Arrivals
- Times are shown in UTC. A `Received` date with no known zone isn't used, and nor is the `Date`
  header. A `From ` line's date isn't used if it has an unknown zone, or is before 2 January 1970.
- A copy with no arrival time is named, and has no part in the earliest arrival.

## Texts and parts
- Bytes that aren't valid in a text's charset are shown as `�`, and don't make it unreadable. Each line
  of such a part that isn't UTF-8 is shown again after `As sent:`, with bytes such as `\xE9` spelled out.
- Control characters in mail, other than tabs, are shown as `�`, and so are line separators and marks
  that change the direction of text. Each line of text that has one is shown again after `As sent:`,
  as its UTF-8 bytes. In a noisy part whose charset isn't UTF-8, it may also be shown as it was sent.
- A part is blank if it has only ASCII white space: as it stands, once its transfer encoding is
  undone, or in its charset. Damaged base64 isn't blank.
- The version of a body that's compared is the plain one, unless it's blank. HTML and other marked-up
  text is compared and shown as its source.
- A part of a `multipart/alternative` is another version of the body, whatever its type, if another
  version's text is compared. But one that has a file name or is marked as an attachment is a file,
  and has no say in which version that is. If it's text, it's compared as any attached text is.
- Elsewhere, plain text or HTML that has a name is a body like any other if it's alone or the first
  part of its multipart, not counting blank parts and hop logs. A later one is a file.
- A `Not read:` line gives the file's name exactly as spelled, with any folders, or else the part's
  type. These lines change no path's standing, no text and no exit code.

## Where a message begins and ends
- An unquoted line that begins `From ` begins a message if the rest of it has a time and a year, is
  just an address or `MAILER-DAEMON`, is empty or begins with a lone dash. Any other does if the lines
  right below it are header fields, and one is `Return-Path`, `Received`, `Message-ID`, `Date`, `From`,
  `To`, `Subject`, `Content-Type` or one of the three `X-` headers in README.md. Otherwise it's text.
- Where a line is byte order marks and then a separator, as when exports are joined, the mailbox is
  read as if they weren't there. Before any other line below the first separator, a mark is text.
- In the middle of a line, as after an interrupted write, `From SENDER Tue Jan  5 15:00:00 2027` begins
  a message if a header field is below it. The message before it is then cut short, so one that a
  sender forges this way always leaves a sign. It's only a quotation after nothing but `>`, spaces and
  tabs, or after a field name that ends in `-Line` or `-From`.
- `Content-Length` is ignored, since a sender could use it to hide the next message.
- One blank line at the end of a message belongs to the mailbox, and isn't part of its body.

## Uuencoded files
- They're looked for in a plain body, and in each plain version of one, once its transfer encoding is
  undone. One starts at a line of `begin`, a mode of three to six octal digits, and a name. It's a part
  of its own, so a version that has nothing else is blank.
- A file is cut off at its first line before `end` that's neither blank nor uuencoded, or else where
  the body ends. That line and the rest are text, any `end` included, and the file is damaged. If it
  has no lines but blank ones, its `begin` line is just text too, though a hop log is still unreadable.
- A line is uuencoded if it has only characters from space to `` ` ``, and as many as its first calls
  for. It may lack its padding, or have up to two more as a checksum. So `150 MEALS` isn't.
- Lines may be shorter still, as when a gateway strips their spaces, only in a file that has no `` ` ``
  and is in perfect shape: lines that begin with `M`, perhaps one for fewer bytes, a blank one, and `end`.

## Routing lines, with `--bbs`
- A part that's compared as text has a block if, once decoded, its first line that isn't blank begins
  with `R:` and a digit. Lines end in LF, CR LF or CR, and a blank one has only ASCII white space. The
  part's end or a uuencoded file ends a block too, and what's below such a file is only text.
- A routing line is `R:`, six digits, `/`, four digits, perhaps `Z` or `z`, spaces or tabs, and then
  `@:ADDRESS` or `DIGITS@ADDRESS`. The address ends at a space, a tab or the line's end. Its call is
  what's before any dot, under the rules for a hop's call, and is compared with the bulletin's own
  station after case folding.
- A part with a readable block has the text that it would have if it had been sent without the block
  and the blank lines above it and the one below it. So noise in a remark isn't shown, and doesn't
  sway the guess at a charset that the part doesn't name.
- A block is also unreadable if its part is noisy and its charset hides one of its line endings, as
  ISO-2022-JP and UTF-7 can, since a remark could then hide text.
- A line's time is YYMMDD/HHMM in UTC, in 2000 to 2099. If it lacks the `Z` or doesn't exist, as `2400`
  doesn't, the hop still counts.
- The sender's own line can be in a leg, and a leg counts even if its copy confirms nothing. The
  slowest leg may be 0 min. A copy's legs are in the order of its blocks, and in each, of travel.
- A copy is named just once after `Clock runs backward`. Neither that line nor `Slowest leg` changes a
  standing or the exit code.
