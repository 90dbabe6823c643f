// Short ways for tests to write their inputs.
import ./relay { Hop, RelayPath }

// Builds a path from words such as "A* B", where a star marks a used hop.
pub fn path_of(words: Str) -> RelayPath {
  RelayPath {
    hops: words.words().map(word => Hop { call: word.trim_suffix("*"), is_used: word.has('*') }),
  }
}
