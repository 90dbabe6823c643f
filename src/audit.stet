// Sorts a mailbox's messages into the copies of each bulletin, and those that can't be read.
import ./bulletin { BulletinCopy, BulletinId, Reading, Unreadable, in_mailbox_order }

pub type Audit {
  pub readonly message_count: Size = 0,
  // The keys are folded, and in the order of each bulletin's first copy.
  pub readonly bulletins: Map<BulletinId, List<BulletinCopy>> = Map(),
  pub readonly unreadable: List<Unreadable> = [],
}
  // Each message is in exactly one place.
  claim every position: Int {
    @bulletins.values().sum(copies => copies.count(found => found.position == position))
        + @unreadable.count(message => message.position == position)
      == if 1 <= position <= @message_count { 1 } else { 0 }
  }
  // Copies are together exactly when their numbers and stations match after case folding.
  claim every key, copies in @bulletins {
    not copies.is_empty() and every found in copies { found.id.folded() == key }
  }
  claim every _, copies in @bulletins {
    in_mailbox_order(copies) and every found in copies { found.position <= @message_count }
  }

pub fn Audit.new() -> Audit { Audit {} }

pub fn Audit.next_position(self) -> Int { @message_count + 1 }

pub fn Audit.add(edit self, take reading: Reading) {
  require reading.position() == @next_position()
  claim @message_count == old @message_count + 1

  // A readable message joins its own bulletin's copies, and no other bulletin changes.
  claim if old reading is :readable(found) {
    @bulletins.get(found.id.folded()) == ((old @bulletins).get(found.id.folded()) else []) + [found]
      and every other: BulletinId {
        other == found.id.folded() or @bulletins.get(other) == (old @bulletins).get(other)
      }
  }

  // An unreadable one is listed with its reason, and changes no bulletin.
  claim if old reading is :unreadable(message) {
    @unreadable == old @unreadable + [message] and identical(@bulletins, old @bulletins)
  } else {
    @unreadable == old @unreadable
  }

  match take reading {
    :readable(found) => {
      key = found.id.folded()
      @bulletins.get_or_insert(key, []).push(found)
    }
    :unreadable(message) => @unreadable.push(message)
  }

  @message_count += 1
}

// Whether every message, trace, hop log and block of routing lines could be read.
pub fn Audit.is_complete(self) -> Bool {
  @unreadable.is_empty()
    and @bulletins.all((_, copies) => copies.all(found => found.evidence.damage.is_empty()))
}
