// The items that are waiting, indexed by which gets the next ride, and whose timer is next.

import sorted { SortedMap }
import ./item { Item, Rank, Turn, first_to_fit }

// To change an item's rank or timer, remove it and put it back, which keeps the indexes in step.
pub type Backlog<Subject: Key + Copy + Owned, Peer: Key + Copy + Owned> {
  pub readonly items: Map<Subject, Item<Peer>>,
  by_rank: SortedMap<Rank, Subject>,
  by_turn: SortedMap<Turn, Subject>,
}

pub fn Backlog.new() -> Backlog<Subject, Peer> {
  Backlog { items: Map(), by_rank: SortedMap.new(), by_turn: SortedMap.new() }
}

// Adds an item, in place of any other about the same subject.
pub fn Backlog.put(edit self, subject: Subject, take item: Item<Peer>) {
  _ = @remove(subject)
  _ = @by_rank.put(item.rank(), subject)
  _ = @by_turn.put(item.turn(), subject)
  @items[subject] = item
}

pub fn Backlog.remove(edit self, subject: Subject) -> Item<Peer>? {
  item = try @items.swap_remove(subject)
  _ = @by_rank.remove(item.rank())
  _ = @by_turn.remove(item.turn())
  item
}

// Returns the subject whose timer runs out first.
pub fn Backlog.next_turn(self) -> Subject? { @by_turn.first()?.value }

// Notes that a peer has this version, which is as good as having any before it.
pub fn Backlog.add_holder(edit self, peer: Peer, subject: Subject, version: u64) {
  if edit @items.get(subject) is some(item) and version >= item.version { item.holders.add(peer) }
}

pub fn Backlog.remove_holder(edit self, peer: Peer) {
  for _, edit item in @items { item.holders.swap_remove(peer) }
}

// Goes through the items by rank, and chooses each that the recipient isn't known to have and that
// fits in the room that's still left.
pub fn Backlog.choose(self, recipient: Peer, room: Int) -> List<Subject> {
  if room < 0 { return [] }

  var chosen = List<Subject>(), room_left = room, rest = @by_rank.iter()
  while rest.next() is some(entry) {
    item = @items[entry.value]
    if item.size > room_left {
      // Skipping all that are too large keeps a nearly full packet from visiting every item.
      rest = rest.at_least(first_to_fit(entry.key, room_left))
    } else if not item.holders.has(recipient) {
      chosen.push(entry.value)
      room_left -= item.size
    }
  }

  chosen
}
