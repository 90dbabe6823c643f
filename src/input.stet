// The mailbox's bytes, on their way to extra/mbox and after it has read them.
import ./separators

// Passes on the pieces of a file, with a first line that extra/mbox knows. Each `source` returns
// the file's next piece, or none at its end.
pub type Feed {
  opening: List<u8>?,  // what was read ahead, until that's passed on
  is_all_read_ahead: Bool,
}

pub fn Feed.open<E>(source: fn() -> List<u8>? fails E) -> Feed {
  var opening = List<u8>()
  while opening.size < opening_bytes and source() is some(piece) { opening.extend(piece) }
  Feed {
    opening: separators.with_known_first_line(opening),
    is_all_read_ahead: opening.size < opening_bytes,
  }
}

// How far to look for the header below the file's first line.
pub const opening_bytes = 64 << 10

pub fn Feed.next<E>(edit self, source: fn() -> List<u8>? fails E) -> List<u8>? {
  if @opening.take() is some(opening) { return opening }
  if @is_all_read_ahead { none } else { source() }
}

// The bytes that extra/mbox has been given, until they're taken as a message.
pub type Backlog {
  bytes: List<u8> = [],
  dropped: Int = 0,  // how much of the input came before `bytes`
  taken: Int = 0,    // how much of `bytes` has been taken
}

pub fn Backlog.new() -> Backlog { Backlog {} }

pub fn Backlog.add(edit self, piece: [u8]) {
  @bytes.remove_range(0, @taken)
  @dropped += @taken
  @taken = 0
  @bytes.extend(piece)
}

// Takes all that's left before `offset`, which counts from the start of the input.
pub fn Backlog.take_before(edit self, offset: Int) -> edit [u8] {
  start = replace(edit @taken, offset - @dropped)
  @bytes[start..@taken]
}
