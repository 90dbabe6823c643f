// Compares the texts of one bulletin's copies.
import ./bulletin { BulletinCopy }
import ./wording { Wording }

// A text, and the positions of the copies that have it.
pub data Version { wording: Wording, positions: List<Int> }

// `common` is the version that has more copies than any other. In a tie there's none, and every
// version is a differing one.
pub data Comparison { common: Version?, differing: List<Version> }

spec fn shows(version: Version, found: BulletinCopy) -> Bool {
  version.wording == found.wording and version.positions.has(found.position)
}

spec fn positions_with(copies: [BulletinCopy], wording: Wording) -> [Int] {
  copies.filter(found => found.wording == wording).map(found => found.position)
}

// Some copy has this text, and the version names all the copies that do, in order, and no other.
spec fn is_exact(version: Version, copies: [BulletinCopy]) -> Bool {
  version.positions.size > 0 and version.positions == positions_with(copies, version.wording)
}

spec fn has_most_copies(wording: Wording, copies: [BulletinCopy]) -> Bool {
  every other in copies {
    other.wording == wording
      or positions_with(copies, other.wording).size < positions_with(copies, wording).size
  }
}

fn versions_of(copies: [BulletinCopy]) -> List<Version> {
  claim every found in copies {
    any version in result { shows(version, found) }
  }

  claim every version in result { is_exact(version, copies) }
  claim result.all_distinct(version => version.wording)

  var positions_by_text = Map<Wording, List<Int>>()
  for done, found in copies {
    invariant every earlier in copies[..done] {
      positions_by_text.get(earlier.wording) is some(positions) and positions.has(earlier.position)
    }

    invariant every wording: Wording {
      (positions_by_text.get(wording) else []) == positions_with(copies[..done], wording)
    }

    invariant every _, positions in positions_by_text { positions.size > 0 }

    positions_by_text.get_or_insert(found.wording, []).push(found.position)
  }

  positions_by_text.map((wording, positions) => Version { wording, positions })
}

pub fn compare(copies: [BulletinCopy]) -> Comparison {
  // A copy either has the common text, or is pointed out.
  claim every found in copies {
    (result.common is some(common) and shows(common, found))
      or any version in result.differing { shows(version, found) }
  }

  claim if result.common is some(common) {
    every version in result.differing { version.positions.size < common.positions.size }
  }

  // A copy is never named under a text that it doesn't have.
  claim if result.common is some(common) { is_exact(common, copies) }
  claim every version in result.differing { is_exact(version, copies) }

  // No text is listed twice, so a copy with the common text is never called differing.
  claim result.differing.all_distinct(version => version.wording)
  claim if result.common is some(common) {
    every version in result.differing { version.wording != common.wording }
  }

  // A text is the common one exactly when it has more copies than every other.
  claim every found in copies {
    (result.common is some(common) and common.wording == found.wording)
      == has_most_copies(found.wording, copies)
  }

  versions = versions_of(copies)
  largest = versions.max_by(version => version.positions.size)
    else return Comparison { common: none, differing: [] }
  smaller = versions.filter(version => version.positions.size < largest.positions.size)
  is_tied = versions.any(version => {
    version.positions.size == largest.positions.size and version != largest
  })

  if is_tied { return Comparison { common: none, differing: versions } }
  Comparison { common: largest, differing: smaller }
}
