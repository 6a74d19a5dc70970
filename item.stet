// One piece of news that's waiting to be sent, and how far it has spread.

import ./timer { Timer }

pub type Count = Int where it >= 1
pub type Sends = Int where it >= 0

// The item with the lowest rank gets the first ride. A rank is its sends, the number of peers who
// have said it, its size negated, and its serial number.
pub type Rank = (Int, Int, Int, Int)

// Puts items in the order that their timers run out. A turn is a deadline and a serial number.
pub type Turn = (MonotonicTime, Int)

pub data Item<Peer: Key + Copy + Owned> {
  // Numbers the items in the order that they came, so no two have the same rank or turn.
  serial: Int,
  version: u64,
  payload: List<u8>,
  // The room that it takes in a packet.
  size: Size,
  allowed_sends: Count,
  timer: Timer,
  sends: Sends = 0,
  // The peers that are known to have it.
  holders: Set<Peer> = Set(),
  // The peers that have been heard saying it. One that restarts is no longer a holder, but stays
  // here, so that it can't count twice.
  speakers: Set<Peer> = Set(),
}

pub fn Item.sends_left(self) -> Int { @allowed_sends - @sends }

pub fn Item.is_finished(self) -> Bool { @sends >= @allowed_sends }

// Larger items go first, since small ones can fill the gaps that they leave.
pub fn Item.rank(self) -> Rank { (@sends, @speakers.size, -@size, @serial) }

// The order that the claims speak of. It's spelled out apart from rank, so that it checks rank.
pub spec fn Item.goes_before(self, other: Item<Peer>) -> Bool {
  if @sends != other.sends { return @sends < other.sends }
  if @speakers.size != other.speakers.size { return @speakers.size < other.speakers.size }
  if @size != other.size { return @size > other.size }
  @serial < other.serial
}

pub fn Item.turn(self) -> Turn { (@timer.deadline, @serial) }

// Returns the lowest rank of an item that has been repeated just as often, and fits in this room.
pub fn first_to_fit(rank: Rank, room: Size) -> Rank { (rank.0, rank.1, -room, 0) }
