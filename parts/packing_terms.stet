// The terms for the claims in packing.stet and packing_steps.stet. Only proofs use them.

part of rumors

// What a packet may hold, and in what order.

spec fn Rumors.size_of_all(self, packet: [News<Subject>]) -> Int {
  packet.sum(news => @size_of(news))
}

// The packet has only news that's waiting and that may go to the recipient, and none twice.
spec fn Rumors.may_send(self, packet: [News<Subject>], recipient: Peer) -> Bool {
  (every news in packet {
    @is_waiting(news) and @item(news.subject) is some(item) and item.may_go_to(recipient, @group)
  })
    and every j in 0..packet.size {
      every i in 0..j { packet[i].subject != packet[j].subject }
    }
}

// The least sent items come first. Ties go to the one that the fewest peers have said, then to the
// largest, and then to the oldest.
spec fn Rumors.is_in_order(self, packet: [News<Subject>]) -> Bool {
  every j in 0..packet.size {
    every i in 0..j {
      @item(packet[i].subject) is some(earlier)
        and @item(packet[j].subject) is some(later)
        and earlier.goes_before(later)
    }
  }
}

spec fn Rumors.favors_least_repeated(
  self,
  packet: [News<Subject>],
  recipient: Peer,
  room: Int,
) -> Bool {
  every subject, item in @backlog.items {
    @is_packed_if_it_fits(subject, item, packet, recipient, room)
  }
}

// An item that may go to the recipient is left out only if it doesn't fit beside the packet's items
// that go before it.
spec fn Rumors.is_packed_if_it_fits(
  self,
  subject: Subject,
  item: Item<Peer>,
  packet: [News<Subject>],
  recipient: Peer,
  room: Int,
) -> Bool {
  packet.any(news => news.subject == subject)
    or not item.may_go_to(recipient, @group)
    or item.size + @backlog.size_in_front_of(item, packet.map(news => news.subject)) > room
}

// Behind its first item, a timer's packet is filled as any packet is.
spec fn Rumors.fills_behind_lead(self, packet: [News<Subject>], recipient: Peer) -> Bool {
  lead = packet.first() else return false
  riders = packet[1..]
  @is_in_order(riders) and every subject, item in @backlog.items {
    subject == lead.subject
      or @is_packed_if_it_fits(
        subject,
        item,
        riders,
        recipient,
        @settings.timer_room - @size_of(lead),
      )
  }
}

// What packing does to the items' sends.

// Each item in the packet has one send fewer than before, and every other has just as many. Apart
// from that, only timers, regulars and members' counts have changed.
spec fn Rumors.spent_sends(self, packet: [News<Subject>], before: Rumors<Subject, Peer>) -> Bool {
  @changed_only_by_packing(before)
    and every subject: Subject { @spent_send_if_packed(subject, packet, before) }
}

// The same, except that an overdue item which all the peers have may have retired.
spec fn Rumors.spent_sends_or_retired(
  self,
  packet: [News<Subject>],
  before: Rumors<Subject, Peer>,
  peers: [Peer],
  now: MonotonicTime,
) -> Bool {
  @changed_only_by_packing(before) and every subject: Subject {
    @spent_send_if_packed(subject, packet, before)
      or (before.is_needless(subject, peers, now) and @item(subject) is none)
  }
}

spec fn Rumors.spent_send_if_packed(
  self,
  subject: Subject,
  packet: [News<Subject>],
  before: Rumors<Subject, Peer>,
) -> Bool {
  @sends_left(subject)
    == before.sends_left(subject)
      - (if packet.any(news => news.subject == subject) { 1 } else { 0 })
}

// Items may have been sent or have retired, and their timers and regulars may have changed. Nothing
// else has.
spec fn Rumors.changed_only_by_packing(self, before: Rumors<Subject, Peer>) -> Bool {
  @settings == before.settings
    and identical(@versions, before.versions)
    and identical(@group, before.group)
    and @next_serial == before.next_serial
    and every subject, item in @backlog.items {
      before.item(subject) is some(was)
        and identical(item, Item {
          ..was,
          sends: item.sends,
          counts: item.counts,
          regulars: item.regulars,
          timer: item.timer,
        })
        and item.sends >= was.sends
    }
}

// What it does to the members' counts.

// Each item in the packet has added it to the recipient's count, and no other count has changed.
spec fn Rumors.raised_counts(
  self,
  packet: [News<Subject>],
  recipient: Peer,
  before: Rumors<Subject, Peer>,
) -> Bool {
  every subject, item in @backlog.items {
    before.item(subject) is some(was)
      and if packet.any(news => news.subject == subject) {
        item.raised_count(was, recipient, before.group)
      } else {
        identical(item.counts, was.counts)
      }
  }
}

spec fn Rumors.has_same_counts(self, before: Rumors<Subject, Peer>) -> Bool {
  every subject, item in @backlog.items {
    before.item(subject) is some(was) and identical(item.counts, was.counts)
  }
}

// What it does to timers and regulars.

// Each item in the packet has ridden, and no other's timer or regulars have changed.
spec fn Rumors.timed_rides(
  self,
  packet: [News<Subject>],
  recipient: Peer,
  before: Rumors<Subject, Peer>,
  now: MonotonicTime,
) -> Bool {
  every subject, item in @backlog.items {
    before.item(subject) is some(was)
      and if packet.any(news => news.subject == subject) {
        @has_ridden(item, was, recipient, now)
      } else {
        item.timer == was.timer and identical(item.regulars, was.regulars)
      }
  }
}

// The item has had a ride, and keeps its regulars. Its timer has backed off, unless the ride was to
// a regular and left a member untold.
spec fn Rumors.has_ridden(
  self,
  item: Item<Peer>,
  was: Item<Peer>,
  recipient: Peer,
  now: MonotonicTime,
) -> Bool {
  identical(item.regulars, was.regulars)
    and if was.is_ride_to_regular(recipient, @group) {
      item.timer == was.timer
    } else {
      item.timer.is_backed_off(was.timer, @settings.longest_wait, now)
    }
}

// The item has been sent by its own timer.
spec fn Rumors.has_led(self, item: Item<Peer>, was: Item<Peer>, now: MonotonicTime) -> Bool {
  item.regulars.is_empty() and item.timer.is_backed_off(was.timer, @settings.longest_wait, now)
}

// The item's timer had run out with nobody to tell, and has backed off.
spec fn Rumors.was_put_off(
  self,
  item: Item<Peer>,
  was: Item<Peer>,
  peers: [Peer],
  now: MonotonicTime,
) -> Bool {
  was.timer.has_run_out(now)
    and @is_alone(peers)
    and item.timer.is_backed_off(was.timer, @settings.longest_wait, now)
    and not item.timer.has_run_out(now)
}

internal spec fn Rumors.overdue_count(self, now: MonotonicTime) -> Int {
  @backlog.overdue_count(now)
}

// Whom the timers have to tell.

// The timers' peers are the members, or the given list if there are none.
spec fn Rumors.is_peer(self, peer: Peer, peers: [Peer]) -> Bool {
  if @group.is_empty() { peers.has(peer) } else { @group.has(peer) }
}

// Every one of the timers' peers is known to have the item.
fn Rumors.is_known_to_all(self, item: Item<Peer>, peers: [Peer]) -> Bool {
  if @group.is_empty() {
    peers.all(peer => item.holders.has(peer))
  } else {
    @group.all(member => item.holders.has(member))
  }
}

// The subject's timer has run out, and every one of at least one peer is known to have its item.
// It isn't a spec function since proved.stet chooses its calls by it.
internal fn Rumors.is_needless(self, subject: Subject, peers: [Peer], now: MonotonicTime) -> Bool {
  @backlog.items.get(subject) is some(item)
    and item.timer.has_run_out(now)
    and not @is_alone(peers)
    and @is_known_to_all(item, peers)
}
