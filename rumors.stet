// Holds news until it can ride on a packet that you're sending anyway.

pub module

must only panic explicitly

part parts/packing, parts/packing_steps, parts/packing_terms

import random { Rng }
import ./ahead { Ahead }
import ./backlog { Backlog }
import ./item { Item }
import ./timer { Timer }
import ./unreachable { unreachable }

// Any number from 1 up. Elsewhere a count is how often an item has been sent to one member.
pub type Count = item.Count
pub type Wait = timer.Wait
pub type SendsPerDoubling = Int where 1 <= it <= 100
pub type Room = Int where it >= 0

pub data Settings {
  // How many times an item is sent before it retires.
  allowed_sends: Count = 12,
  // If this is set and there are members, it takes the place of allowed_sends. News is allowed this
  // many sends for each binary digit in the number of members that there are when it arrives.
  sends_per_doubling: SendsPerDoubling? = none,
  // An item is suppressed once this many different peers have been heard saying it. The peer that
  // first told you is one of them, so with 1, news from a peer is never passed on.
  quiet_after: Count = 8,
  // The bytes that your packet format adds to each payload, such as a length in front of it.
  item_overhead: u16 = 0,
  // The room for news in a packet that a timer sends. News that needs more is refused, since it
  // might never be sent. set_timer_room changes it later.
  timer_room: Room = 1200,
  // How long a new item waits for a ride, at most. That doubles, up to longest_wait, each time its
  // timer runs out or it has a ride, except for a ride to a regular that leaves a member untold.
  first_wait: Wait = 1s,
  longest_wait: Wait = 30s,
} where first_wait <= longest_wait

// What's being said about a subject. A higher version is newer. The payload is the whole message as
// it goes on the wire, so it should spell out the subject and the version too.
pub data News<Subject> { subject: Subject, version: u64, payload: List<u8> }

// How some news compares with the newest that had been seen about its subject.
pub type Freshness = newer | same | older

// What to send when a timer has run out. The first item is the one whose timer it was.
pub data Packet<Subject, Peer> { recipient: Peer, news: List<News<Subject>> }

// The size includes the item's overhead.
pub data TooLarge { size: Int, timer_room: Size }

TooLarge is Shown {
  fn text(self) -> Text {
    "the news takes {@size} bytes, but timer_room is {@timer_room}"
  }
}

// The least room is the size of the largest waiting item with its overhead, or 0 if none is
// waiting.
pub data RoomTooSmall { room: Int, least_room: Size }

RoomTooSmall is Shown {
  fn text(self) -> Text {
    "timer_room can't be {@room}, since it has to be at least {@least_room}"
  }
}

pub type Rumors<Subject: Key + Copy + Owned, Peer: Key + Copy + Owned> {
  settings: Settings,
  // A version outlives its item, or a late echo would start the rumor all over again.
  versions: Map<Subject, u64>,
  backlog: Backlog<Subject, Peer>,
  ahead: Ahead<Subject, Peer>,
  // The members, in the order that they joined.
  group: Set<Peer> = Set(),
  rng: Rng,
  next_serial: Size = 0,
}
  // Only the newest version of a subject is ever waiting.
  claim every subject, item in @backlog.items { @versions.get(subject) == item.version }
  claim every _, item in @backlog.items { may_wait(item, @settings) }
  claim every _, item in @backlog.items { item.tracks_only(@group) }
  claim every _, item in @backlog.items { item.serial < @next_serial }
  claim every one, first in @backlog.items {
    every other, second in @backlog.items { one == other or first.serial != second.serial }
  }
  // This leaves out the methods that only read, so next_deadline says it for itself.
  claim every pub method { unreachable never called }
  // No call takes a subject back to an older version, unless it's told to forget the subject.
  claim every pub method except [forget] {
    every subject, version in old @versions {
      @version(subject) is some(newest) and newest >= version
    }
  }
  // Every rumor dies down: without newer news, no call revives an item, gives it back a send or
  // shortens its wait.
  claim every pub method {
    every subject, item in @backlog.items {
      if (old self).version(subject) == item.version {
        (old self).item(subject) is some(was)
          and item.sends_left() <= was.sends_left()
          and item.timer.wait >= was.timer.wait
      }
    }
  }
  // A subject's timer can't be put off by anything but packing, however often its news changes.
  claim every pub method except [pack, pack_overdue] {
    every subject, item in @backlog.items {
      if (old self).item(subject) is some(was) { item.timer.deadline <= was.timer.deadline }
    }
  }
  // Only an acknowledgment puts a peer ahead of us, and it stays so until we've seen its version.
  claim every pub method except [acknowledge, forget, forget_peer, remove_member] {
    @only_caught_up(old self)
  }
  claim every pub method except [add_member, remove_member] { identical(@group, old @group) }
  claim every pub method except [set_timer_room] { @settings == old @settings }

// Give each member of a group its own seed, or their timers will all run out together.
pub fn Rumors.new(settings: Settings, seed: i128) -> Rumors<Subject, Peer> {
  claim result.settings == settings and result.versions.is_empty() and result.waiting_count() == 0
  claim every peer: Peer, subject: Subject, version: u64 {
    not result.is_ahead(peer, subject, version)
  }

  claim result.group.is_empty()
  claim identical(result.rng, random.new(fold_seed(seed)))

  Rumors {
    settings,
    versions: Map(),
    backlog: Backlog.new(),
    ahead: Ahead.new(),
    rng: random.new(fold_seed(seed)),
  }
}

// random.new only looks at a seed's low half. The high half is scrambled before it's mixed in, so
// that a pattern in one can't cancel a pattern in the other.
fn fold_seed(seed: i128) -> u64 {
  claim if 0 <= seed <= u64.max_value() { result == seed }

  (high, low) = (seed >> 64, u64.wrap(seed))
  if high == 0 { return low }

  var scrambler = random.new(high)
  low ^ scrambler.next()
}

// Returns the number of items that are waiting to be sent.
pub fn Rumors.waiting_count(self) -> Size { @backlog.items.size }

// Returns the newest version that has been seen, even if its item has retired.
pub fn Rumors.version(self, subject: Subject) -> u64? { @versions.get(subject) }

// Returns how many more times a subject's news may be sent, which is 0 if none is waiting.
pub fn Rumors.sends_left(self, subject: Subject) -> Int {
  @backlog.items.get(subject)?.sends_left() else 0
}

pub fn Rumors.freshness(self, subject: Subject, version: u64) -> Freshness {
  claim (result == :same) == (@version(subject) == version)
  claim (result == :older) == (@version(subject) is some(seen) and version < seen)

  newest = @version(subject) else return :newer
  if version > newest { :newer } else if version == newest { :same } else { :older }
}

// Queues news of your own. If it's newer, it replaces whatever was waiting about its subject, and
// starts afresh, but with no later a deadline. Otherwise nothing changes. allowed_sends overrides
// the settings for this item.
pub fn Rumors.queue(
  edit self,
  take news: News<Subject>,
  now: MonotonicTime,
  allowed_sends: Count? = none,
) -> Freshness fails TooLarge {
  spec given = old news
  spec newest = (old self).version(given.subject)
  spec is_newer = newest is none or (newest is some(seen) and given.version > seen)

  claim fails == (is_newer and @size_of(given) > @settings.timer_room)
  claim if fails TooLarge(refusal) {
    refusal.size == @size_of(given) and refusal.timer_room == @timer_room()
  }

  claim if succeeds {
    (result == :newer) == is_newer and (result == :same) == (newest == given.version)
  }

  // Older, repeated or refused news changes nothing.
  claim if fails or not is_newer { identical(self, old self) }

  // Newer news is what waits now, with all of its sends.
  claim if succeeds and is_newer {
    @is_waiting(given)
      and @sends_left(given.subject) == (allowed_sends else (old self).usual_sends())
  }

  // Just those peers are taken to have it that have already acknowledged it.
  claim if succeeds and is_newer {
    @item(given.subject) is some(item) and item.speakers.is_empty() and every peer: Peer {
      item.holders.has(peer) == (old self).is_ahead(peer, given.subject, given.version)
    }
  }

  claim if succeeds and is_newer { @is_fresh(given.subject, old self, now) }

  claim @changed_only(given.subject, old self)

  freshness = @freshness(news.subject, news.version)
  if freshness != :newer { return freshness }

  size = news.payload.size + @settings.item_overhead
  if size > @settings.timer_room { fail TooLarge { size, timer_room: @settings.timer_room } }

  allowance = allowed_sends else @usual_sends()
  News { subject, version, payload } = take news
  @versions[subject] = version
  var item = Item {
    serial: @next_serial,
    version,
    payload,
    size,
    allowed_sends: allowance,
    timer: Timer.start(@settings.first_wait, now, edit @rng),
    holders: @ahead.catch_up(subject, version),
  }

  if @backlog.remove(subject) is some(replaced) { item.take_over(replaced) }
  @next_serial += 1
  prove every other, each in @backlog.items { @versions.get(other) == each.version }
  prove may_wait(item, @settings) and item.tracks_only(@group)
  @backlog.put(subject, item)
  :newer
}

// Returns how many sends newer news is allowed, unless it's given its own allowance.
fn Rumors.usual_sends(self) -> Count {
  claim if @settings.sends_per_doubling is some(sends) and @group.size > 0 {
    every digits in 1..=63 {
      if (1 << (digits - 1)) <= @group.size < (1 << digits) { result == sends * digits }
    }
  } else {
    result == @settings.allowed_sends
  }

  if @settings.sends_per_doubling is some(sends) and not @group.is_empty() {
    sends * @group.size.bit_width()
  } else {
    @settings.allowed_sends
  }
}

// Reports news that a peer said, whether to you or to someone else. Newer news is queued, to be
// passed on. Unless it's older, the peer is then known to have it, and counts toward quiet_after.
// Newer news that's too large fails, but its version counts as seen, and any older item is dropped.
pub fn Rumors.hear(
  edit self,
  peer: Peer,
  take news: News<Subject>,
  now: MonotonicTime,
  allowed_sends: Count? = none,
) -> Freshness fails TooLarge {
  spec given = old news
  spec freshness_before = (old self).freshness(given.subject, given.version)

  claim fails == (freshness_before == :newer and @size_of(given) > @settings.timer_room)
  claim if fails TooLarge(refusal) {
    refusal.size == @size_of(given) and refusal.timer_room == @timer_room()
  }

  claim if succeeds { result == freshness_before }
  claim if freshness_before == :older { identical(self, old self) }

  // News that's too large leaves nothing to send about its subject.
  claim if fails { @item(given.subject) is none }

  // The next version is still news, even if this call has suppressed or refused the item.
  claim if freshness_before != :older { @version(given.subject) == given.version }

  // Newer news waits with all of its sends, unless one peer is enough to suppress it.
  claim if succeeds and result == :newer {
    if @settings.quiet_after == 1 {
      @sends_left(given.subject) == 0
    } else {
      @is_waiting(given)
        and @sends_left(given.subject) == (allowed_sends else (old self).usual_sends())
    }
  }

  claim if succeeds and result == :newer and @settings.quiet_after > 1 {
    @is_fresh(given.subject, old self, now)
  }

  // A repeat suppresses an item just when it's from the last peer needed, and costs it no send.
  claim if succeeds and result == :same {
    if (old self).item(given.subject) is some(item) {
      if not item.speakers.has(peer) and item.speakers.size + 1 >= @settings.quiet_after {
        @sends_left(given.subject) == 0
      } else {
        @sends_left(given.subject) == (old self).sends_left(given.subject)
      }
    } else {
      @sends_left(given.subject) == 0
    }
  }

  // The peer is the only one added to those who have said it, and a repeat changes nothing else.
  claim if succeeds and result == :newer and @item(given.subject) is some(item) {
    item.speakers.size == 1 and every other: Peer {
      other == peer
        or item.holders.has(other) == (old self).is_ahead(other, given.subject, given.version)
    }
  }

  claim if succeeds and result == :same and @item(given.subject) is some(item) {
    (old self).item(given.subject) is some(was)
      and identical(item, Item { ..was, holders: item.holders, speakers: item.speakers })
      and every other: Peer {
        other == peer
          or (item.speakers.has(other) == was.speakers.has(other)
            and item.holders.has(other) == was.holders.has(other))
      }
  }

  claim if succeeds and result != :older and @item(given.subject) is some(item) {
    item.holders.has(peer) and item.speakers.has(peer)
  }

  claim @changed_only(given.subject, old self)

  (subject, version) = (news.subject, news.version)
  freshness = @queue(news, now, allowed_sends) catch refusal {
    // We can't pass it on, but it has still made what we hold out of date.
    @versions[subject] = version
    _ = @backlog.remove(subject)
    _ = @ahead.catch_up(subject, version)
    fail refusal
  }

  if freshness != :older { @add_speaker(peer, subject) }
  freshness
}

fn Rumors.add_speaker(edit self, peer: Peer, subject: Subject) {
  claim unreachable never called
  claim @changed_only(subject, old self) and identical(@versions, old @versions)
  claim (@item(subject) is not none)
    == ((old self).item(subject) is some(was)
      and (was.speakers.has(peer) or was.speakers.size + 1 < @settings.quiet_after))
  claim if @item(subject) is some(back) {
    (old self).item(subject) is some(was)
      and identical(back, Item { ..was, holders: back.holders, speakers: back.speakers })
      and back.speakers.size == was.speakers.size + (if was.speakers.has(peer) { 0 } else { 1 })
      and every other: Peer {
        back.speakers.has(other) == (other == peer or was.speakers.has(other))
          and back.holders.has(other) == (other == peer or was.holders.has(other))
      }
  }

  var item = @backlog.remove(subject) else return
  item.holders.add(peer)
  item.speakers.add(peer)
  prove @versions.get(subject) == item.version
  prove every other, each in @backlog.items { @versions.get(other) == each.version }
  if item.speakers.size < @settings.quiet_after { @backlog.put(subject, item) }
}

// Reports that a peer has this version, as when it acknowledges a packet. It won't be sent that
// version or an older one, even if the news only reaches you later. This doesn't count toward
// quiet_after, since the peer may not have told anyone.
pub fn Rumors.acknowledge(edit self, peer: Peer, subject: Subject, version: u64) {
  claim if @item(subject) is some(item) {
    (old self).item(subject) is some(was)
      and item.holders.has(peer) == (was.holders.has(peer) or version >= item.version)
      and identical(item.counts, was.counts)
      and identical(item.regulars, was.regulars)
  }

  claim @changed_only_peer(peer, old self) and @changed_only(subject, old self)
  claim every other: Peer, about: Subject, unseen: u64 {
    @is_ahead(other, about, unseen)
      == ((old self).is_ahead(other, about, unseen)
        or (other == peer
          and about == subject
          and unseen <= version
          and @is_unseen(subject, unseen)))
  }

  @backlog.add_holder(peer, subject, version)
  if @freshness(subject, version) == :newer { @ahead.add(peer, subject, version) }
}

// Forgets what a peer is known to have, and how often it has been sent each item. Call it when the
// peer restarts. A member stays a member.
pub fn Rumors.forget_peer(edit self, peer: Peer) {
  claim @has_forgotten(peer, old self)

  @backlog.forget_peer(peer)
  @ahead.forget_peer(peer)
}

// Returns the members, in the order that they joined.
pub fn Rumors.members(self) -> List<Peer> { @group.keys() }

// Makes a peer a member, and keeps what it's known to have. Don't add yourself. While there are
// members, nobody else is sent anything.
pub fn Rumors.add_member(edit self, peer: Peer) {
  spec earlier = (old self).members()

  claim @members() == if earlier.has(peer) { earlier } else { earlier + [peer] }
  claim identical(@backlog.items, old @backlog.items) and @changed_only_peer(peer, old self)
  claim earlier.has(peer) or every _, item in @backlog.items { item.count(peer) == 0 }

  @group.add(peer)
}

// Removes a member, and forgets it as a peer. If it isn't a member, nothing changes.
pub fn Rumors.remove_member(edit self, peer: Peer) {
  claim @members() == (old self).members().filter(member => member != peer)
  claim if (old @group).has(peer) {
    @has_forgotten(peer, old self)
  } else {
    identical(self, old self)
  }

  if not @group.has(peer) { return }

  @forget_peer(peer)
  remove_in_order(edit @group, peer)
}

// swap_remove would be quicker, but would lose the order that the members joined in.
fn remove_in_order<Peer: Key + Copy + Owned>(edit group: Set<Peer>, peer: Peer) {
  claim group.keys() == (old group).keys().filter(member => member != peer)
  claim every other: Peer {
    group.has(other) == (other != peer and (old group).has(other))
  }

  group.retain(member => member != peer)
}

// Returns the members that may lack a subject's waiting item and haven't been sent it, in the order
// that they joined.
pub fn Rumors.untold(self, subject: Subject) -> List<Peer> {
  claim every peer: Peer {
    result.has(peer)
      == (@is_member(peer) and @may_lack(peer, subject) and @count(peer, subject) == 0)
  }

  item = @backlog.items.get(subject) else return []
  @members().filter(member => item.is_untold(member))
}

// Returns the room for news in a timer's packet that's now in force.
pub fn Rumors.timer_room(self) -> Room { @settings.timer_room }

// Changes the room for news in a timer's packet, and nothing else. It fails if the room is
// negative, or if a waiting item needs more, since its timer could then never send it.
pub fn Rumors.set_timer_room(edit self, room: Int) fails RoomTooSmall {
  claim succeeds == (old self).all_fit(room)
  claim if succeeds { @timer_room() == room } else { identical(self, old self) }

  // Nothing is sent or dropped, no timer moves, and the other settings stay as they are.
  claim identical(self, Rumors { ..old self, settings: @settings })
  claim @settings == Settings { ..old @settings, timer_room: @timer_room() }

  // A refusal gives the least room that would have been taken.
  claim if fails RoomTooSmall(refusal) {
    refusal.room == room and @all_fit(refusal.least_room) and not @all_fit(refusal.least_room - 1)
  }

  // Every item fits the room that's in force, so only a smaller one has to visit them.
  if room < @settings.timer_room {
    least_room = @backlog.largest_size()
    if room < least_room { fail RoomTooSmall { room, least_room } }
  }

  @settings.timer_room = room
}

// Drops all that's held about a subject, including any waiting item. Its version goes too, so wait
// until old news about it has died out, or that will be taken for new.
pub fn Rumors.forget(edit self, subject: Subject) {
  claim @version(subject) is none and @changed_only(subject, old self)
  claim every peer: Peer, other: Subject, version: u64 {
    @is_ahead(peer, other, version)
      == (other != subject and (old self).is_ahead(peer, other, version))
  }

  @versions.swap_remove(subject)
  @ahead.forget(subject)
  _ = @backlog.remove(subject)
}

// The claims above are written in these terms, which are never compiled.

spec fn Rumors.item(self, subject: Subject) -> Item<Peer>? { @backlog.items.get(subject) }

internal spec fn Rumors.is_member(self, peer: Peer) -> Bool { @group.has(peer) }

internal spec fn Rumors.may_lack(self, peer: Peer, subject: Subject) -> Bool {
  @item(subject) is some(item) and not item.holders.has(peer)
}

internal spec fn Rumors.count(self, member: Peer, subject: Subject) -> Int {
  @item(subject)?.count(member) else 0
}

internal spec fn Rumors.has_untold(self, subject: Subject) -> Bool {
  any member in @group { @may_lack(member, subject) and @count(member, subject) == 0 }
}

// If an item is waiting, the peer would be a regular of news that replaced it.
internal spec fn Rumors.will_be_regular(self, peer: Peer, subject: Subject) -> Bool {
  item = @item(subject) else return true
  item.regulars.has(peer) or item.count(peer) > 0
}

internal spec fn Rumors.deadline(self, subject: Subject) -> MonotonicTime {
  @item(subject)?.timer.deadline else MonotonicTime.distant_future()
}

internal spec fn Rumors.waiting_subjects(self) -> [Subject] { @backlog.items.keys() }

// The subject's timer has run out, and one of the peers isn't known to have its item.
internal spec fn Rumors.is_owed(self, subject: Subject, peers: [Peer], now: MonotonicTime) -> Bool {
  @item(subject) is some(item) and item.timer.has_run_out(now) and not @is_known_to_all(item, peers)
}

spec fn Rumors.is_unseen(self, subject: Subject, version: u64) -> Bool {
  not (@version(subject) is some(seen) and seen >= version)
}

// The peer has acknowledged this version or a newer one, and we've yet to see either.
spec fn Rumors.is_ahead(self, peer: Peer, subject: Subject, version: u64) -> Bool {
  @is_unseen(subject, version) and @ahead.has(peer, subject, version)
}

// The same peers are ahead as before, apart from those whose versions have now been seen.
spec fn Rumors.only_caught_up(self, before: Rumors<Subject, Peer>) -> Bool {
  every peer: Peer, subject: Subject, version: u64 {
    @is_ahead(peer, subject, version)
      == (before.is_ahead(peer, subject, version) and @is_unseen(subject, version))
  }
}

// The peer won't be sent this version or an older one, whether that's waiting or still to come.
internal spec fn Rumors.spares(self, peer: Peer, subject: Subject, version: u64) -> Bool {
  (if @item(subject) is some(item) and item.version <= version {
    item.holders.has(peer)
  } else {
    true
  }) and (not @is_unseen(subject, version) or @is_ahead(peer, subject, version))
}

spec fn may_wait<Peer: Key + Copy + Owned>(item: Item<Peer>, settings: Settings) -> Bool {
  // It has a send left, and hasn't been said by enough peers to suppress it.
  item.sends < item.allowed_sends
    and item.speakers.size < settings.quiet_after
    // Its size is right, and it fits in a timer's packet.
    and item.size == item.payload.size + settings.item_overhead
    and item.size <= settings.timer_room
    and settings.first_wait <= item.timer.wait <= settings.longest_wait
}

spec fn Rumors.size_of(self, news: News<Subject>) -> Int {
  news.payload.size + @settings.item_overhead
}

// The room isn't negative, and each waiting item would fit in it alone.
spec fn Rumors.all_fit(self, room: Int) -> Bool {
  room >= 0
    and every _, item in @backlog.items { item.payload.size + @settings.item_overhead <= room }
}

spec fn Rumors.is_waiting(self, news: News<Subject>) -> Bool {
  @item(news.subject) is some(item)
    and item.version == news.version
    and item.payload == news.payload
}

// The item hasn't been sent, its first wait begins now, and it's the youngest that's waiting. It
// gets its regulars from any item that it replaced, and that item's deadline if it's the earlier.
spec fn Rumors.is_fresh(
  self,
  subject: Subject,
  before: Rumors<Subject, Peer>,
  now: MonotonicTime,
) -> Bool {
  @item(subject) is some(item)
    and item.sends == 0
    and item.counts.is_empty()
    and item.timer.wait == @settings.first_wait
    and (if before.item(subject) is some(was) {
      item.timer.runs_from_until(now, was.timer.deadline) and every peer: Peer {
        item.regulars.has(peer) == (was.regulars.has(peer) or was.count(peer) > 0)
      }
    } else {
      item.timer.runs_from(now) and item.regulars.is_empty()
    })
    and every _, other in @backlog.items { other.serial <= item.serial }
}

// Nothing is known of what the peer has or has been sent, and nothing else about an item has
// changed.
spec fn Rumors.has_forgotten(self, peer: Peer, before: Rumors<Subject, Peer>) -> Bool {
  @changed_only_peer(peer, before)
    and (every _, item in @backlog.items {
      not item.holders.has(peer) and not item.counts.has(peer) and not item.regulars.has(peer)
    })
    and every other: Peer, subject: Subject, version: u64 {
      @is_ahead(other, subject, version)
        == (other != peer and before.is_ahead(other, subject, version))
    }
}

// The same items are waiting, with the same sends and timers. All that's changed in them is this
// peer's count, whether it's a regular, and whether it's known to have them.
spec fn Rumors.changed_only_peer(self, peer: Peer, before: Rumors<Subject, Peer>) -> Bool {
  @settings == before.settings
    and identical(@versions, before.versions)
    and every subject: Subject {
      if @item(subject) is some(item) {
        before.item(subject) is some(was)
          and identical(item, Item {
            ..was,
            holders: item.holders,
            counts: item.counts,
            regulars: item.regulars,
          })
          and every other: Peer {
            other == peer
              or (item.holders.has(other) == was.holders.has(other)
                and item.regulars.has(other) == was.regulars.has(other)
                and item.counts.get(other) == was.counts.get(other))
          }
      } else {
        before.item(subject) is none
      }
    }
}

spec fn Rumors.changed_only(self, subject: Subject, before: Rumors<Subject, Peer>) -> Bool {
  @settings == before.settings and identical(@group, before.group) and every other: Subject {
    other == subject
      or (identical(@item(other), before.item(other)) and @version(other) == before.version(other))
  }
}
