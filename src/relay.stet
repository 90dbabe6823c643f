// Relay paths, and the rules for when one is void and when a copy confirms one.

// A station that a path names. A used hop relayed the copy, and an unused one was only asked to.
// The call is in upper case.
pub data Hop { call: Text, is_used: Bool }

// A call may also be an alias, such as WIDE2-1, or a full address, such as W1GW.#CT.USA.
pub fn parse_call(word: Str) -> Text? {
  is_call = word.bytes.any(byte => byte.is_letter() or byte.is_digit())
    and word.bytes.all(byte => byte.is_letter() or byte.is_digit() or "-/.#_".has(byte))
  if is_call { word.upper_ascii() } else { none }
}

// An alias, such as WIDE2-1, asks for a relay without naming a station.
fn is_alias(call: Str) -> Bool {
  ["WIDE", "TRACE", "RELAY"].any(word => {
    rest = call.bytes.strip_prefix(word) else return false
    rest is [] | ['0'..='9'] | ['-', '0'..='9'] | ['0'..='9', '-', '0'..='9']
  })
}

fn Hop.is_unused_alias(self) -> Bool { not @is_used and is_alias(@call) }

// The hops are in order of travel, from the originating station to the gateway.
pub data RelayPath { hops: List<Hop> }

pub spec fn lists_used_after_unused(hops: [Hop]) -> Bool {
  any later in 0..hops.size {
    hops[later].is_used and any earlier in 0..later { not hops[earlier].is_used }
  }
}

pub fn RelayPath.is_void(self) -> Bool {
  claim result == lists_used_after_unused(@hops)

  first_unused = @hops.find_where(hop => not hop.is_used) else return false
  @hops[first_unused..].any(hop => hop.is_used)
}

// The hops that the copy really went through.
pub fn RelayPath.used_hops(self) -> List<Hop> {
  claim if not lists_used_after_unused(@hops) {
    result == @hops[..(@hops.find_where(hop => not hop.is_used) else @hops.size)]
  }

  @hops.filter(hop => hop.is_used)
}

spec fn lasting_hops(hops: [Hop]) -> [Hop] {
  hops.filter(hop => hop.is_used or not is_alias(hop.call))
}

// The path without its unused aliases. If they're all that makes it void, those before its last
// used hop stay, or it would pass for a real route.
pub fn RelayPath.brief(self) -> RelayPath {
  // It never hides that a path is void, or makes one look so.
  claim lists_used_after_unused(result.hops) == lists_used_after_unused(@hops)

  // Every used hop stays, and so does every station that didn't relay, in order.
  claim lasting_hops(result.hops) == lasting_hops(@hops)

  // No unused alias stays unless it's needed to keep the path void.
  claim if lists_used_after_unused(lasting_hops(@hops)) == lists_used_after_unused(@hops) {
    result.hops == lasting_hops(@hops)
  }

  shortest = RelayPath { hops: without_unused_aliases(@hops) }
  if shortest.is_void() or not @is_void() { return shortest }

  last_used = @hops.find_last_where(hop => hop.is_used) else panic("a void path has a used hop")
  RelayPath { hops: @hops[..last_used] + without_unused_aliases(@hops[last_used..]) }
}

fn without_unused_aliases(hops: [Hop]) -> List<Hop> {
  hops.filter(hop => not hop.is_unused_alias())
}

// Where a message may give a path.
pub type Source = trace | hop_log | routing_lines

// All that one copy says about its route: a path from its trace headers, one from each hop log,
// and one from each block of routing lines. `damage` has the sources that are there, but can't be
// read.
pub data Evidence { paths: List<RelayPath> = [], damage: List<Source> = [] }

// `hops` is none if the source is damaged. A source that lists no hops says nothing of the route.
pub fn Evidence.add(edit self, source: Source, take hops: List<Hop>?) {
  match take hops {
    some(listed) => if not listed.is_empty() { @paths.push(RelayPath { hops: listed }) }
    none => @damage.push_unique(source)
  }
}

// A copy took just one route, so all its paths have to name the same used hops.
pub fn Evidence.agrees(self) -> Bool {
  claim result == every a in @paths {
    every b in @paths { a.used_hops() == b.used_hops() }
  }

  first = @paths.first() else return true
  route = first.used_hops()
  @paths.all(path => path.used_hops() == route)
}

// Whether the copy confirms its paths. Damage rules that out, since what couldn't be read might
// have been void or have named another route.
pub fn Evidence.is_sound(self) -> Bool {
  claim result
    == (@damage.is_empty()
      and @agrees()
      and every path in @paths { not lists_used_after_unused(path.hops) })

  // A copy never confirms a route through a station that another of its paths didn't use.
  claim if result {
    every a in @paths {
      every b in @paths {
        every hop in a.hops { not hop.is_used or b.hops.has(hop) }
      }
    }
  }

  // Apart from damage and void paths, it confirms them exactly when each used hop is at the same
  // place in every path. This doesn't rest on `used_hops`, as `agrees` does.
  claim if @damage.is_empty() and every path in @paths { not lists_used_after_unused(path.hops) } {
    result == every a in @paths {
      every b in @paths {
        every at, hop in a.hops { not hop.is_used or b.hops.get(at) == hop }
      }
    }
  }

  @damage.is_empty() and @agrees() and not @paths.any(path => path.is_void())
}
