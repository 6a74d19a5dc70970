// Holds news until it can ride on a packet that you're sending anyway. This file has the public
// types, and the state with the rules that every call keeps.

pub module

must only panic explicitly

// The calls, by topic.
part parts/news, parts/peers, parts/packing, parts/room, parts/forgetting

// The private steps of packing.
part parts/packing_steps

// The terms that claims are written in.
part parts/shared_terms, parts/packing_terms, parts/proved_terms

import random { Rng }
import ./ahead { Ahead }
import ./backlog { Backlog }
import ./item { Item }
import ./timer { Timer }
import ./unreachable { unreachable }

// Any number from 1 up. Elsewhere a count is how often an item has been sent to one member.
pub type Count = item.Count
pub type Wait = timer.Wait
pub type SendsPerDoubling = Int where 1 <= it <= 100
pub type Room = Int where it >= 0

pub data Settings {
  // How many times an item is sent before it retires.
  allowed_sends: Count = 12,
  // If this is set and there are members, it takes the place of allowed_sends. News is allowed this
  // many sends for each binary digit in the number of members that there are when it arrives.
  sends_per_doubling: SendsPerDoubling? = none,
  // An item is suppressed once this many different peers have been heard saying it. The peer that
  // first told you is one of them, so with 1, news from a peer is never passed on.
  quiet_after: Count = 8,
  // The bytes that your packet format adds to each payload, such as a length in front of it.
  item_overhead: u16 = 0,
  // The room for news in a packet that a timer sends. News that needs more is refused, since it
  // might never be sent. set_timer_room changes it later.
  timer_room: Room = 1200,
  // How long a new item waits for a ride, at most. That doubles, up to longest_wait, each time its
  // timer runs out or it has a ride, except for a ride to a regular that leaves a member untold.
  first_wait: Wait = 1s,
  longest_wait: Wait = 30s,
} where first_wait <= longest_wait

// What's being said about a subject. A higher version is newer. The payload is the whole message as
// it goes on the wire, so it should spell out the subject and the version too.
pub data News<Subject> { subject: Subject, version: u64, payload: List<u8> }

// How some news compares with the newest that had been seen about its subject.
pub type Freshness = newer | same | older

// What to send when a timer has run out. The first item is the one whose timer it was.
pub data Packet<Subject, Peer> { recipient: Peer, news: List<News<Subject>> }

// The size includes the item's overhead.
pub data TooLarge { size: Int, timer_room: Size }

TooLarge is Shown {
  fn text(self) -> Text {
    "the news takes {@size} bytes, but timer_room is {@timer_room}"
  }
}

// The least room is the size of the largest waiting item with its overhead, or 0 if none is
// waiting.
pub data RoomTooSmall { room: Int, least_room: Size }

RoomTooSmall is Shown {
  fn text(self) -> Text {
    "timer_room can't be {@room}, since it has to be at least {@least_room}"
  }
}

pub type Rumors<Subject: Key + Copy + Owned, Peer: Key + Copy + Owned> {
  settings: Settings,
  // A version outlives its item, or a late echo would start the rumor all over again.
  versions: Map<Subject, u64>,
  backlog: Backlog<Subject, Peer>,
  ahead: Ahead<Subject, Peer>,
  // The members, in the order that they joined.
  group: Set<Peer> = Set(),
  rng: Rng,
  next_serial: Size = 0,
}
  // Only the newest version of a subject is ever waiting.
  claim every subject, item in @backlog.items { @versions.get(subject) == item.version }
  claim every _, item in @backlog.items { may_wait(item, @settings) }
  claim every _, item in @backlog.items { item.tracks_only(@group) }
  claim every _, item in @backlog.items { item.serial < @next_serial }
  claim every one, first in @backlog.items {
    every other, second in @backlog.items { one == other or first.serial != second.serial }
  }
  // This leaves out the methods that only read, so next_deadline says it for itself.
  claim every pub method { unreachable never called }
  // No call takes a subject back to an older version, unless it's told to forget the subject.
  claim every pub method except [forget] {
    every subject, version in old @versions {
      @version(subject) is some(newest) and newest >= version
    }
  }
  // Every rumor dies down: without newer news, no call revives an item, gives it back a send or
  // shortens its wait.
  claim every pub method {
    every subject, item in @backlog.items {
      if (old self).version(subject) == item.version {
        (old self).item(subject) is some(was)
          and item.sends_left() <= was.sends_left()
          and item.timer.wait >= was.timer.wait
      }
    }
  }
  // A subject's timer can't be put off by anything but packing, however often its news changes.
  claim every pub method except [pack, pack_overdue] {
    every subject, item in @backlog.items {
      if (old self).item(subject) is some(was) { item.timer.deadline <= was.timer.deadline }
    }
  }
  // Only an acknowledgment puts a peer ahead of us, and it stays so until we've seen its version.
  claim every pub method except [acknowledge, forget, forget_peer, remove_member] {
    @only_caught_up(old self)
  }
  claim every pub method except [add_member, remove_member] { identical(@group, old @group) }
  claim every pub method except [set_timer_room] { @settings == old @settings }

// Give each member of a group its own seed, or their timers will all run out together.
pub fn Rumors.new(settings: Settings, seed: i128) -> Rumors<Subject, Peer> {
  claim result.settings == settings and result.versions.is_empty() and result.waiting_count() == 0
  claim every peer: Peer, subject: Subject, version: u64 {
    not result.is_ahead(peer, subject, version)
  }

  claim result.group.is_empty()
  claim identical(result.rng, random.new(fold_seed(seed)))

  Rumors {
    settings,
    versions: Map(),
    backlog: Backlog.new(),
    ahead: Ahead.new(),
    rng: random.new(fold_seed(seed)),
  }
}

// random.new only looks at a seed's low half. The high half is scrambled before it's mixed in, so
// that a pattern in one can't cancel a pattern in the other.
fn fold_seed(seed: i128) -> u64 {
  claim if 0 <= seed <= u64.max_value() { result == seed }

  (high, low) = (seed >> 64, u64.wrap(seed))
  if high == 0 { return low }

  var scrambler = random.new(high)
  low ^ scrambler.next()
}

// These terms are for the claims on Rumors. Their others are in parts/shared_terms.stet.

spec fn may_wait<Peer: Key + Copy + Owned>(item: Item<Peer>, settings: Settings) -> Bool {
  // It has a send left, and hasn't been said by enough peers to suppress it.
  item.sends < item.allowed_sends
    and item.speakers.size < settings.quiet_after
    // Its size is right, and it fits in a timer's packet.
    and item.size == item.payload.size + settings.item_overhead
    and item.size <= settings.timer_room
    and settings.first_wait <= item.timer.wait <= settings.longest_wait
}

// The same peers are ahead as before, apart from those whose versions have now been seen.
// If this is private, `stet check` wrongly warns that nothing uses it.
internal spec fn Rumors.only_caught_up(self, before: Rumors<Subject, Peer>) -> Bool {
  every peer: Peer, subject: Subject, version: u64 {
    @is_ahead(peer, subject, version)
      == (before.is_ahead(peer, subject, version) and @is_unseen(subject, version))
  }
}
