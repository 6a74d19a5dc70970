// One piece of news that's waiting to be sent, and how far it has spread.

import ./timer { Timer }
import ./unreachable { unreachable }

pub type Count = Int where it >= 1
pub type Sends = Int where it >= 0

// The item with the lowest rank gets the first ride. A rank is its sends, the number of peers who
// have said it, its size negated, and its serial number.
pub type Rank = (Int, Int, Int, Int)

// Puts items in the order that their timers run out. It's a deadline and a serial number.
pub type DeadlineKey = (MonotonicTime, Int)

pub data Item<Peer: Key + Copy + Owned> {
  // Numbers the items in the order that they came, so no two have the same rank or deadline key.
  serial: Size,
  version: u64,
  payload: List<u8>,
  // The room that it takes in a packet.
  size: Size,
  allowed_sends: Count,
  timer: Timer,
  sends: Sends = 0,
  // How often it has been sent to each member. Those with a count of 0 are left out, since a large
  // group has far more of them than of the others.
  counts: Map<Peer, Count> = Map(),
  // The members that were sent the items which this one replaced. If rides to them put its timer
  // off, news that keeps changing would never reach the others.
  regulars: Set<Peer> = Set(),
  // The peers that are known to have it.
  holders: Set<Peer> = Set(),
  // The peers that have been heard saying it. One that restarts is no longer a holder, but stays
  // here, so that it can't count twice.
  speakers: Set<Peer> = Set(),
}

pub fn Item.sends_left(self) -> Int { @allowed_sends - @sends }

pub fn Item.is_finished(self) -> Bool { @sends >= @allowed_sends }

pub fn Item.count(self, member: Peer) -> Sends { @counts.get(member) else 0 }

pub fn Item.is_untold(self, member: Peer) -> Bool {
  not @holders.has(member) and @count(member) == 0
}

// Takes the place of an item that was waiting with older news.
pub fn Item.take_over(edit self, take replaced: Item<Peer>) {
  spec was = old replaced

  claim identical(self, Item { ..old self, timer: @timer, regulars: @regulars })
  claim @timer.wait == old @timer.wait
  claim @timer.deadline == min(old @timer.deadline, was.timer.deadline)
  claim every peer: Peer {
    @regulars.has(peer) == (was.regulars.has(peer) or was.counts.has(peer))
  }

  @timer.hurry(replaced.timer.deadline)
  @regulars = take replaced.regulars
  for member, _ in replaced.counts { @regulars.add(member) }
}

pub fn Item.record_send(edit self, recipient: Peer, group: Set<Peer>) {
  claim identical(self, Item { ..old self, sends: @sends, counts: @counts })
  claim @sends == old @sends + 1 and @raised_count(old self, recipient, group)
  claim if (old self).tracks_only(group) { @tracks_only(group) }

  @sends = one_more(@sends)
  if group.has(recipient) { @counts[recipient] = one_more(@count(recipient)) }
}

fn one_more(sends: Sends) -> Count {
  if sends == Int.max_value() { unreachable("the item has a send left") }
  sends + 1
}

// Says whether the ride that has just been recorded leaves the timer alone.
pub fn Item.keeps_timer(self, recipient: Peer, group: Set<Peer>) -> Bool {
  // The search ends at the first untold member, so its time doesn't grow with the group.
  @regulars.has(recipient) and group.any(member => @is_untold(member))
}

// Says whether a member has to wait for another, that may lack the item, to catch up with its
// count.
pub fn Item.is_held_back(self, member: Peer, group: Set<Peer>) -> Bool {
  claim result == not @has_lowest_count(member, group)

  // The search ends at the first member that the item has had nothing to do with, so its time
  // doesn't grow with the group. With a count of 0 it would go through them all.
  count = @count(member)
  count > 0 and group.any(other => not @holders.has(other) and @count(other) < count)
}

// Of the members that may lack the item, returns those that have the lowest count.
pub fn Item.next_in_line(self, group: Set<Peer>) -> List<Peer> {
  claim every peer: Peer {
    result.has(peer) == (group.has(peer) and @may_go_to(peer, group))
  }

  // Members never all wait for each other.
  claim result.is_empty() == every member in group { @holders.has(member) }

  lacking = group.keys().filter(member => not @holders.has(member))
  lowest = lacking.map(member => @count(member)).min() else return []
  prove any member in group { not @holders.has(member) and @count(member) == lowest }
  prove every member in group { @holders.has(member) or @count(member) >= lowest }
  lacking.filter(member => @count(member) == lowest)
}

// No member that may lack the item has a lower count than this one.
pub spec fn Item.has_lowest_count(self, member: Peer, group: Set<Peer>) -> Bool {
  every other in group { @holders.has(other) or @count(member) <= @count(other) }
}

// The recipient may lack the item. If there are members, it's one of them, and it's its turn.
pub spec fn Item.may_go_to(self, recipient: Peer, group: Set<Peer>) -> Bool {
  not @holders.has(recipient)
    and (group.is_empty() or (group.has(recipient) and @has_lowest_count(recipient, group)))
}

// The recipient's count has gone up by one if it's a member, and no other count has changed.
pub spec fn Item.raised_count(self, was: Item<Peer>, recipient: Peer, group: Set<Peer>) -> Bool {
  every peer: Peer {
    @count(peer) == was.count(peer) + (if peer == recipient and group.has(peer) { 1 } else { 0 })
  }
}

// Only members are regulars or have counts, and no count is over the item's sends.
pub spec fn Item.tracks_only(self, group: Set<Peer>) -> Bool {
  (every member in @regulars { group.has(member) })
    and every member, count in @counts { group.has(member) and count <= @sends }
}

// The recipient is a regular, and some other member is untold.
pub spec fn Item.is_ride_to_regular(self, recipient: Peer, group: Set<Peer>) -> Bool {
  @regulars.has(recipient) and any other in group {
    other != recipient and not @holders.has(other) and @count(other) == 0
  }
}

// Larger items go first, since small ones can fill the gaps that they leave.
pub fn Item.rank(self) -> Rank { (@sends, @speakers.size, -@size, @serial) }

// The order that the claims speak of. It's spelled out apart from rank, so that it checks rank.
pub spec fn Item.goes_before(self, other: Item<Peer>) -> Bool {
  if @sends != other.sends { return @sends < other.sends }
  if @speakers.size != other.speakers.size { return @speakers.size < other.speakers.size }
  if @size != other.size { return @size > other.size }
  @serial < other.serial
}

pub fn Item.deadline_key(self) -> DeadlineKey { (@timer.deadline, @serial) }

// Returns the lowest rank of an item that has been repeated just as often, and fits in this room.
pub fn first_to_fit(rank: Rank, room: Size) -> Rank { (rank.0, rank.1, -room, 0) }
