// The items that are waiting, indexed by which gets the next ride, and whose timer is next.

import sorted { SortedMap }
import ./item { Item, Rank, DeadlineKey, first_to_fit }
import ./unreachable { unreachable }

// To change an item's rank or timer, remove it and put it back, which keeps the indexes in step.
pub type Backlog<Subject: Key + Copy + Owned, Peer: Key + Copy + Owned> {
  pub readonly items: Map<Subject, Item<Peer>>,
  by_rank: SortedMap<Rank, Subject>,
  by_deadline: SortedMap<DeadlineKey, Subject>,
}
  // Each index has every item, under its own key, and nothing else.
  claim @by_rank.is_valid() and @by_deadline.is_valid()
  claim every subject, item in @items { @by_rank.get(item.rank()) == subject }
  claim every subject, item in @items { @by_deadline.get(item.deadline_key()) == subject }
  claim every entry in @by_rank.entries() {
    @items.get(entry.value) is some(item) and item.rank() == entry.key
  }
  claim every entry in @by_deadline.entries() {
    @items.get(entry.value) is some(item) and item.deadline_key() == entry.key
  }

pub fn Backlog.new() -> Backlog<Subject, Peer> {
  Backlog { items: Map(), by_rank: SortedMap.new(), by_deadline: SortedMap.new() }
}

// Adds an item. The caller has to have removed any other about the same subject.
pub fn Backlog.put(edit self, subject: Subject, take item: Item<Peer>) {
  claim identical(@items.get(subject), some(old item))
  claim every other: Subject {
    other == subject or identical(@items.get(other), (old @items).get(other))
  }

  claim every now: MonotonicTime {
    @overdue_count(now)
      <= (old self).overdue_count(now) + (if (old item).timer.has_run_out(now) { 1 } else { 0 })
  }

  if @by_rank.put(item.rank(), subject) is not none { unreachable("no two items share a rank") }
  if @by_deadline.put(item.deadline_key(), subject) is not none {
    unreachable("no two items share a deadline key")
  }

  if @items.put(subject, item) is not none { unreachable("no two items share a subject") }
}

pub fn Backlog.remove(edit self, subject: Subject) -> Item<Peer>? {
  claim identical(result, (old @items).get(subject)) and not @items.has(subject)
  claim every other: Subject {
    other == subject or identical(@items.get(other), (old @items).get(other))
  }

  claim every now: MonotonicTime {
    @overdue_count(now)
      == (old self).overdue_count(now)
        - (if result is some(item) and item.timer.has_run_out(now) { 1 } else { 0 })
  }

  item = try @items.swap_remove(subject)
  _ = @by_rank.remove(item.rank())
  _ = @by_deadline.remove(item.deadline_key())
  item
}

// Returns an item that the caller knows to be waiting.
pub inline fn Backlog.must_get(self, subject: Subject) -> read Item<Peer> {
  @items.get(subject) else unreachable("the item is waiting")
}

// Removes an item that the caller knows to be waiting.
pub inline fn Backlog.must_remove(edit self, subject: Subject) -> Item<Peer> {
  @remove(subject) else unreachable("the item is waiting")
}

// Returns the subject whose timer runs out first.
pub fn Backlog.first_due(self) -> Subject? {
  claim (result is none) == @items.is_empty()
  claim if result is some(subject) {
    @items.get(subject) is some(first)
      and every _, item in @items { first.timer.deadline <= item.timer.deadline }
  }

  @by_deadline.first()?.value
}

// Returns the room that the largest item takes, or 0 if there are none. It visits every item.
pub fn Backlog.largest_size(self) -> Size {
  claim every _, item in @items { item.size <= result }
  claim result == 0 or any _, item in @items { item.size == result }

  var largest: Size = 0
  for _, item in @items { largest = max(largest, item.size) }
  largest
}

// Notes that a peer has this version, which is as good as having any before it.
pub fn Backlog.add_holder(edit self, peer: Peer, subject: Subject, version: u64) {
  if edit @items.get(subject) is some(item) and version >= item.version { item.holders.add(peer) }
}

pub fn Backlog.forget_peer(edit self, peer: Peer) {
  for _, edit item in @items {
    item.holders.swap_remove(peer)
    item.counts.swap_remove(peer)
    item.regulars.swap_remove(peer)
  }
}

// Goes through the items by rank, and chooses each that the recipient isn't known to have, that
// isn't held back from it, and that fits in the room that's still left.
pub fn Backlog.choose(self, recipient: Peer, group: Set<Peer>, room: Int) -> List<Subject> {
  claim terminates
  claim every subject in result {
    @items.get(subject) is some(item) and item.may_go_to(recipient, group)
  }

  claim result.sum(subject => @size_of(subject)) <= max(room, 0)
  claim every j in 0..result.size {
    every i in 0..j { @items[result[i]].goes_before(@items[result[j]]) }
  }

  claim every subject, item in @items {
    result.has(subject)
      or not item.may_go_to(recipient, group)
      or @size_in_front_of(item, result) + item.size > room
  }

  if not group.is_empty() and not group.has(recipient) { return [] }
  if room < 0 { return [] }

  var chosen = List<Subject>(), room_left = room, rest = @by_rank.iter()
  while rest.next() is some(entry) {
    decreases rest.entries().size
    invariant rest.is_valid() and not rest.is_reversed()
    invariant every left in rest.entries() {
      @items.get(left.value) is some(item) and item.rank() == left.key
    }

    invariant 0 <= room_left and room_left == room - chosen.sum(subject => @size_of(subject))
    invariant every subject in chosen {
      @items.get(subject) is some(item) and item.may_go_to(recipient, group)
    }

    invariant every subject in chosen {
      every left in rest.entries() { @items[subject].rank() < left.key }
    }

    invariant every j in 0..chosen.size {
      every i in 0..j { @items[chosen[i]].rank() < @items[chosen[j]].rank() }
    }

    invariant every subject, item in @items {
      chosen.has(subject)
        or not item.may_go_to(recipient, group)
        or @size_in_front_of(item, chosen) + item.size > room
        or any left in rest.entries() { left.key == item.rank() }
    }

    item = @must_get(entry.value)
    if item.size > room_left {
      // Skipping all that are too large keeps a nearly full packet from visiting every item.
      spec unvisited = rest.entries().size
      rest = rest.at_least(first_to_fit(entry.key, room_left))
      prove rest.entries().size <= unvisited
    } else if not item.holders.has(recipient) and not item.is_held_back(recipient, group) {
      chosen.push(entry.value)
      room_left -= item.size
    }
  }

  chosen
}

pub spec fn Backlog.overdue_count(self, now: MonotonicTime) -> Int {
  @items.entry_list().count(entry => entry.value.timer.has_run_out(now))
}

pub spec fn Backlog.size_of(self, subject: Subject) -> Int { @items.get(subject)?.size else 0 }

// The room that's taken by those of the chosen items that go before this one.
pub spec fn Backlog.size_in_front_of(self, item: Item<Peer>, chosen: [Subject]) -> Int {
  chosen.sum(subject => if @items.get(subject) is some(other) and other.goes_before(item) {
    other.size
  } else {
    0
  })
}

// That room depends only on the chosen items, and not on their timers.
pub proof fn Backlog.same_size_in_front(self, other: Backlog<Subject, Peer>, chosen: [Subject]) {
  require every subject in chosen {
    @items.get(subject) is some(one)
      and other.items.get(subject) is some(same)
      and identical(one, Item { ..same, timer: one.timer })
  }

  claim every item: Item<Peer> {
    @size_in_front_of(item, chosen) == other.size_in_front_of(item, chosen)
  }
}
