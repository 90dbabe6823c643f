# Notes

## Open questions
- **What do the real gateways write?** SPEC.md names no header, no hop-log layout and no mark for a
  used hop, and came with no sample. The formats in README.md are our own choice. Try them on a real
  export before relying on the report.
- **Does every used hop carry its own mark?** We assume so. Many packet monitors star only the last
  used hop, so that `K1ABC,N2XYZ*` means that both were used. Read that way, no path could ever be
  void, so here that path is void.
- **Which is right when a copy's trace and its hop log disagree?** We don't choose. Both paths are
  listed, and that copy confirms neither.
- **Which copies "differ from the rest" in a tie?** If no text has more copies than every other, all
  the copies are listed as differing, so that a garbled text is never picked by chance.

## Rules that must always hold
1. A path that lists a used hop after an unused one is void, and is never a confirmed route.
2. Two copies share a record only when their bulletin numbers and station calls match exactly after
   case folding, and then they always do.
3. A record's earliest arrival is the arrival of one of its copies, and no copy arrived before it.
4. Every message lands in exactly one record or in the list of unreadable messages.
5. A record lists each path of its copies once, and no other path.
6. A copy whose text differs from the rest is always pointed out.
