// Compares the texts of one bulletin's copies.
import ./bulletin { BulletinCopy }
import ./wording { Wording }

// A text, and the positions of the copies that have it.
pub data Version { wording: Wording, positions: List<Int> }

// `common` is the version that has more copies than any other. In a tie there's none, and every
// version is a differing one.
pub data Comparison { common: Version?, differing: List<Version> }

spec fn shows(version: Version, found: BulletinCopy) -> Bool {
  version.wording == found.wording and version.positions.has(found.position)
}

fn versions_of(copies: [BulletinCopy]) -> List<Version> {
  claim every found in copies {
    any version in result { shows(version, found) }
  }

  var positions_by_text = Map<Wording, List<Int>>()
  for done, found in copies {
    invariant every earlier in copies[..done] {
      positions_by_text.get(earlier.wording) is some(positions) and positions.has(earlier.position)
    }

    positions_by_text.get_or_insert(found.wording, []).push(found.position)
  }

  positions_by_text.map((wording, positions) => Version { wording, positions })
}

pub fn compare(copies: [BulletinCopy]) -> Comparison {
  // A copy either has the common text, or is pointed out.
  claim every found in copies {
    (result.common is some(common) and shows(common, found))
      or any version in result.differing { shows(version, found) }
  }

  claim if result.common is some(common) {
    every version in result.differing { version.positions.size < common.positions.size }
  }

  versions = versions_of(copies)
  largest = versions.max_by(version => version.positions.size)
    else return Comparison { common: none, differing: [] }
  smaller = versions.filter(version => version.positions.size < largest.positions.size)
  is_tied = versions.any(version => {
    version.positions.size == largest.positions.size and version != largest
  })

  if is_tied { return Comparison { common: none, differing: versions } }
  Comparison { common: largest, differing: smaller }
}
