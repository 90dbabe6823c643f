# bulletin-audit

Shows an emergency coordinator which route each copy of a radio bulletin took. It reads an mbox
export and prints one merged record for each bulletin: its earliest arrival, every distinct path,
and any copies whose text differs.

    stet build                    # writes tmp/main
    tmp/main examples/net.mbox    # or - for standard input

```text
Bulletin 42 from W1AW: 3 copies
  Earliest arrival: 2027-01-05T14:05:00Z (message 2)
  Paths:
    confirmed    K1ABC*,N2XYZ* (message 1)
    confirmed    KB1DEF*,WIDE2-1 (message 2)
    void         K1ABC,W3QRS* (message 3)
  Text (messages 1, 2):
    | Shelter open at Lincoln School, 150 beds.
  Differing text (message 3):
    | Shelter open at Lincoln School, 15 beds.

Unreadable messages:
  message 4 "Lunch?": it doesn't give both a bulletin number and an originating station

4 messages: 3 copies of 1 bulletin, 1 unreadable
```

Messages are numbered by their place in the mailbox, and a star marks a used hop. A path is:

- **void** if it lists a used hop after an unused one.
- **confirmed** if some copy lists it, and that copy's trace and hop logs are all readable, aren't
  void and name the same used hops.
- **unconfirmed** otherwise.

The exit code is 0 if everything was read, and 1 if the report names an unreadable message, trace or
hop log. It's 2 for a wrong command line or a mailbox that can't be read, and 3 if the report
couldn't be written.

## What it reads

| What | Where it comes from |
|-|-|
| Number and station | `X-Bulletin-Number` and `X-Origin-Station`, or else a subject that begins `Bulletin 42 de W1AW` or `Bulletin 42 from W1AW` |
| Trace | `X-Gateway-Trace: K1ABC*,WIDE2-1`, with a star on **each** used hop. Several such headers make one path, from the bottom up. Without one, each `Received: … by K1ABC with AX25` is a used hop |
| Hop log | An attachment of type `text/x-hop-log`, or with a name such as `hops.log`, `hoplog.txt` or `42.hops`. Each line is `CALL used` or `CALL unused`, and may go on with a remark. `#` begins a comment line |
| Arrival | The date on the top `Received` header, or else on the mbox's `From ` line |
| Text | The body and any other attached plain text, apart from line endings, spaces at the end of a line, and blank lines before and after it |

NOTES.md has the finer rules, and the open questions about these formats.

## What's proved, and what's tested

These are proved, for any messages once they've been parsed:

- A path is void exactly when it lists a used hop after an unused one, and a void path is never
  confirmed.
- Two copies are grouped together exactly when their numbers and stations match after case folding.
- A bulletin's earliest arrival is one of its copies' arrivals, and none of them is earlier.
- Each message is in exactly one bulletin's group or in the unreadable list.
- A bulletin's paths are exactly those that its copies list, each once.
- Every copy either has the common text or is listed as differing.

The rest is only tested: splitting the mailbox into messages; reading ids, hops, times and text;
which messages are named beside a path; that a copy with the common text isn't called differing;
and printing the report. The whole report is compared with a plain model on generated mailboxes.

Every copy's text is kept in memory. A 610 MB mailbox of 500,000 messages took about 3 seconds and
900 MB.
