# Notes

## Open questions
- **Is a plain version that's only a no-break space blank?** We take it for text, so the HTML beside
  it isn't compared, and two copies that differ only there are listed under one text.
- **Should a malformed attached message be named as not read?** Its whole copy is unreadable, as with
  any malformed MIME. That goes even for one that's only a line of spaces, unless it's encoded.

## Rules that must always hold
1. A path that lists a used hop after an unused one is void, and is never a confirmed route.
2. Two copies share a record only when their bulletin numbers and station calls match exactly after
   case folding, and then they always do.
3. A record's earliest arrival is the arrival of one of its copies, and no copy arrived before it.
4. Every message lands in exactly one record or in the list of unreadable messages.
5. A record lists each path of its copies once, and no other path. It names beside each path just the
   copies that list it.
6. A copy whose text differs from the rest is always pointed out, and no other copy is. Each copy is
   named under its own text alone.
7. A blank part is blank in every transfer encoding.
8. Each part of a readable copy that isn't blank is compared as text, is another version of the body,
   is read as a hop log, or is named as not read.

## Other rules
- The formats in README.md are our own choice, and they stand.
- Each used hop needs its own star. So `K1ABC,N2XYZ*` is void, though many packet monitors write that
  to mean that both were used.
- A trace and a hop log that disagree are both listed, and their copy confirms neither.
- If no text has more copies than every other, all the texts are listed as differing.
- Records, paths and differing texts are in the order that the mailbox first has them. A record
  spells its number and station as its first copy does.
- Case folding is Unicode's, and nothing else is evened out: `042` isn't `42`, and `W1AW-0` isn't
  `W1AW`.
- A subject may begin with list tags such as `[net]`, and its number has to have a digit. `Re:` and
  `Fwd:` subjects name no bulletin, and attached messages aren't searched.
- A subject's station is a call sign, which has a digit after a letter, or else one word that's last
  or right before a colon, as in `Bulletin 7 de EOC: Flood`. So `Bulletin 7 from Shelter 1` names no
  bulletin: a station of several words needs its `X-Origin-Station` header. Punctuation around the
  number or the station isn't part of it.
- A message is unreadable if it lacks a number or a station, gives two different ones in its headers,
  has a garbled one, or has text whose transfer encoding is damaged or unknown.
- It's also unreadable if its MIME is malformed or cut short, or has over 1 MiB of header, 10,000
  parts or 100 levels, since the missing piece might have voided its path. That includes a malformed
  header in an attached message.
- A message is cut short, and so unreadable, if no blank line follows its header or its last line has
  no ending. That includes the last message of a file that doesn't end with a line ending.
- A damaged trace or hop log gives no path, but its copy still counts for arrival and text. One that
  lists no hops gives no path either, and isn't damage.
- `via AX25` in a `Received` header counts just as `with AX25` does, and a header that says both is
  one hop. Either is ignored in a comment, but if that comment is never closed, the trace is damaged.
- A hop's call is ASCII letters, digits and `-/.#_`, and is shown in upper case. Paths are distinct if
  any call or mark differs, even on an unused hop. A path with only unused hops can be confirmed: the
  gateway heard that copy directly.
- A file is a hop log if a run of ASCII letters in its name, in any case, is `hops` or `hoplog`, or
  is `hop` with `log` as the next run. So `hops-42.log` and `Hop.log` are hop logs, and
  `workshops.txt` and `last-hop.txt` aren't. Each hop log is a path of its own.
- Times are shown in UTC. A `Received` date with no known zone isn't used, and nor is the `Date`
  header. A `From ` line's date is UTC unless it has a zone. It's unknown if that zone is, or if
  it's before 2 January 1970.
- A copy with no arrival time is named, and has no part in the earliest arrival. If two copies tie for
  that, the first in the mailbox is named.
- Bytes that aren't valid in a text's charset are shown as `�`, and don't make it unreadable. A part
  with `�` in it is also compared by the bytes that were sent, and each of its lines that isn't UTF-8
  is shown again after `As sent:`, with bytes such as `\xE9` spelled out.
- A part is blank if it has only ASCII white space: as it stands, once its transfer encoding is
  undone, or in its charset. A no-break space isn't blank, and nor is damaged base64.
- Of several versions of a body, only the plain one is compared, unless it's blank. HTML and other
  marked-up text is compared and shown as its source.
- A record ends with a `Not read:` line for each distinct name of a part that isn't read, in the
  order that its copies first have them. The name is the file's exactly as spelled, with any folders,
  or else the part's type. These lines change no path's standing, no text and no exit code.
- A part of a `multipart/alternative` is another version of the body, whatever its type, if text in
  another of them is compared. But one that has a file name or is marked as an attachment is a file.
- An unquoted line that begins `From ` begins a message if the rest of it has a time and a year, is
  just an address or `MAILER-DAEMON`, is empty or begins with a lone dash. Any other does if the lines
  right below it are header fields, and one is `Return-Path`, `Received`, `Message-ID`, `Date`, `From`,
  `To`, `Subject`, `Content-Type` or one of the three `X-` headers in README.md. Otherwise it's text.
  So an unquoted `From W1AW` above `To: All` begins a message.
- Where a line is byte order marks and then a separator, as when exports are joined, the mailbox is
  read as if they weren't there. Before any other line below the first separator, a mark is text.
- In the middle of a line, as after an interrupted write, `From SENDER Tue Jan  5 15:00:00 2027` begins
  a message if a header field is below it. The message before it is then cut short, so one that a
  sender forges this way always leaves a sign. It's only a quotation after nothing but `>` and spaces,
  or after a field name that ends in `-Line` or `-From`.
- `Content-Length` is ignored, since a sender could use it to hide the next message. So in an export
  that doesn't quote `From ` lines (mutt, Dovecot), a body line such as `From 14:00 on 7 Jan 2027`, or
  `From W1AW` above `To: All`, ends its message early, and the rest is read as another message.
- Control characters in mail, other than tabs, are shown as `�`, and so are line separators and marks
  that change the direction of text. Each line of text that has one is shown again after `As sent:`,
  as its UTF-8 bytes. In a noisy part whose charset isn't UTF-8, it may also be shown as it was sent.
