// One copy of a bulletin, and the reasons why a message may not be one.
import unicode
import ./relay { Evidence }
import ./routing { Leg }
import ./wording { Wording }

// A bulletin's number and its originating station's call, as a copy spells them.
pub data BulletinId { number: Text, station: Text }

pub fn BulletinId.folded(self) -> BulletinId {
  claim result.number == unicode.fold_full(@number)
  claim result.station == unicode.fold_full(@station)

  BulletinId { number: unicode.fold_full(@number), station: unicode.fold_full(@station) }
}

pub data BulletinCopy {
  position: Int,  // its message's place in the mailbox, from 1
  id: BulletinId,
  arrival: Moment?,
  evidence: Evidence,
  wording: Wording,
  unread: List<Text> = [],  // the name of each part that has to be opened by hand
  legs: List<Leg> = [],     // those of each of its readable blocks in turn
}

pub spec fn in_mailbox_order(copies: [BulletinCopy]) -> Bool {
  every later in 0..copies.size {
    every earlier in 0..later { copies[earlier].position < copies[later].position }
  }
}

pub table Reason | message: Str {
  malformed      | "its headers or MIME parts are malformed or cut short"
  cut_short      | "it's cut short, in its header or in the middle of a line"
  unidentified   | "it doesn't give both a bulletin number and an originating station"
  ambiguous      | "it gives more than one bulletin number or originating station"
  garbled        | "its bulletin number or originating station is garbled"
  undecodable    | "its text can't be decoded"
}

pub data Unreadable { position: Int, subject: Text, reason: Reason }

// What a message turned out to be.
pub type Reading = readable(BulletinCopy) | unreadable(Unreadable)

pub fn Reading.position(self) -> Int {
  match self {
    :readable(found) => found.position
    :unreadable(message) => message.position
  }
}
