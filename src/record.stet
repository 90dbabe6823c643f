// Merges the copies of one bulletin into its record.
import ./bulletin { BulletinCopy, in_mailbox_order }
import ./relay { RelayPath, lists_used_after_unused }
import ./routing { Leg }

pub data Arrival { time: Moment, position: Int }

// In a tie, this names the copy that comes first in the mailbox.
pub fn earliest_arrival(copies: [BulletinCopy]) -> Arrival? {
  claim (result is none) == every found in copies { found.arrival is none }
  claim if result is some(earliest) {
    any found in copies {
      found.arrival == earliest.time and found.position == earliest.position
    }
  }

  claim every found in copies {
    if found.arrival is some(time) { result is some(earliest) and earliest.time <= time }
  }

  claim if in_mailbox_order(copies) and result is some(earliest) {
    every found in copies {
      found.arrival != earliest.time or earliest.position <= found.position
    }
  }

  copies
    .filter_map(found => found.arrival.map(time => Arrival { time, position: found.position }))
    .min_by(arrival => arrival.time)
}

pub data Delay { leg: Leg, position: Int }

// In a tie, this gives the first leg of the first copy.
pub fn slowest_leg(copies: [BulletinCopy]) -> Delay? {
  claim (result is none) == every found in copies {
    every leg in found.legs { leg.duration < 0s }
  }

  // It's a leg of the copy that it names, it doesn't end before it starts, and no leg is longer.
  claim if result is some(slowest) {
    slowest.leg.duration >= 0s
      and any found in copies {
        found.position == slowest.position and found.legs.has(slowest.leg)
      }
      and every found in copies {
        every leg in found.legs { leg.duration <= slowest.leg.duration }
      }
  }

  claim if in_mailbox_order(copies) and result is some(slowest) {
    every found in copies {
      every at, leg in found.legs {
        leg.duration != slowest.leg.duration
          or slowest.position < found.position
          or (slowest.position == found.position and found.legs[..at + 1].has(slowest.leg))
      }
    }
  }

  var slowest: Delay? = none
  for found in copies {
    for leg in found.legs {
      is_slower = if slowest is some(so_far) {
        leg.duration > so_far.leg.duration
      } else {
        not leg.is_backward()
      }

      if is_slower { slowest = Delay { leg, position: found.position } }
    }
  }

  slowest
}

pub type Standing = confirmed | unconfirmed | void

// A path's standing, and the positions of the copies that list it.
pub data Listing { standing: Standing, positions: List<Int> }

// The code makes this choice in place, since a call would copy each path that it leaves whole.
spec fn shown(path: RelayPath, is_brief: Bool) -> RelayPath {
  if is_brief { path.brief() } else { path }
}

// Whether one of the copy's paths is shown as `path`.
spec fn lists(found: BulletinCopy, path: RelayPath, is_brief: Bool) -> Bool {
  any whole in found.evidence.paths { shown(whole, is_brief) == path }
}

fn confirmed_paths(copies: [BulletinCopy], is_brief: Bool) -> Set<RelayPath> {
  claim every path: RelayPath {
    result.has(path)
      == any found in copies { lists(found, path, is_brief) and found.evidence.is_sound() }
  }

  var confirmed = Set<RelayPath>()
  for found in copies {
    if not found.evidence.is_sound() { continue }
    for whole in found.evidence.paths {
      _ = if is_brief { confirmed.add(whole.brief()) } else { confirmed.add(whole) }
    }
  }

  confirmed
}

fn standing_of(path: RelayPath, confirmed: Set<RelayPath>) -> Standing {
  if path.is_void() { :void } else if confirmed.has(path) { :confirmed } else { :unconfirmed }
}

spec fn positions_listing(copies: [BulletinCopy], path: RelayPath, is_brief: Bool) -> [Int] {
  copies.filter(found => lists(found, path, is_brief)).map(found => found.position)
}

// The paths as they're shown, in the order that the mailbox first lists them.
pub fn distinct_paths(copies: [BulletinCopy], is_brief: Bool) -> Map<RelayPath, Listing> {
  proved require in_mailbox_order(copies)

  // Beside a path are all the copies that list it, once each and in order, and no other.
  claim every path, listing in result {
    listing.positions == positions_listing(copies, path, is_brief)
  }

  claim every path: RelayPath {
    result.has(path) == any found in copies { lists(found, path, is_brief) }
  }

  claim every path, listing in result {
    (listing.standing == :void) == lists_used_after_unused(path.hops)
  }

  claim every path, listing in result {
    (listing.standing == :confirmed)
      == any found in copies { lists(found, path, is_brief) and found.evidence.is_sound() }
  }

  // A void path is never on a line that says otherwise, however it's shown, and no other is called
  // void.
  claim every found in copies {
    every whole in found.evidence.paths {
      result.get(shown(whole, is_brief)) is some(listing)
        and (listing.standing == :void) == lists_used_after_unused(whole.hops)
    }
  }

  confirmed = confirmed_paths(copies, is_brief)
  var paths = Map<RelayPath, Listing>()
  for done, found in copies {
    invariant every path: RelayPath {
      (paths.get(path)?.positions else []) == positions_listing(copies[..done], path, is_brief)
    }

    prove every path: RelayPath {
      positions_listing(copies[..done], path, is_brief).last() != found.position
    }

    for at, whole in found.evidence.paths {
      invariant every other: RelayPath {
        (paths.get(other)?.positions else [])
          == positions_listing(copies[..done], other, is_brief)
            + if found.evidence.paths[..at].any(earlier => shown(earlier, is_brief) == other) {
              [found.position]
            } else {
              []
            }
      }

      path = if is_brief { whole.brief() } else { whole }
      standing = standing_of(path, confirmed)
      edit positions = paths.get_or_insert(path, Listing { standing, positions: [] }).positions
      if positions.last() != found.position { positions.push(found.position) }
    }
  }

  paths
}

spec fn positions_leaving(copies: [BulletinCopy], name: Text) -> [Int] {
  copies.filter(found => found.unread.has(name)).map(found => found.position)
}

// The names of the parts that weren't read, in the order that the mailbox first has them, and the
// positions of the copies that have each.
pub fn unread_parts(copies: [BulletinCopy]) -> Map<Text, List<Int>> {
  proved require in_mailbox_order(copies)

  // Beside a name are all the copies that have it, once each and in order, and no other.
  claim every name, positions in result { positions == positions_leaving(copies, name) }
  claim every name: Text {
    result.has(name) == any found in copies { found.unread.has(name) }
  }

  var names = Map<Text, List<Int>>()
  for done, found in copies {
    invariant every name: Text {
      (names.get(name) else []) == positions_leaving(copies[..done], name)
    }

    invariant every _, positions in names { positions.size > 0 }

    prove every name: Text {
      positions_leaving(copies[..done], name).last() != found.position
    }

    for at, name in found.unread {
      invariant every other: Text {
        (names.get(other) else [])
          == positions_leaving(copies[..done], other)
            + if found.unread[..at].has(other) { [found.position] } else { [] }
      }

      invariant every _, positions in names { positions.size > 0 }

      edit positions = names.get_or_insert(name, [])
      if positions.last() != found.position { positions.push(found.position) }
    }
  }

  names
}
