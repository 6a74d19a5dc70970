// The calls that fill packets, for a ride or for a timer. Their private steps are in
// packing_steps.stet, and the terms that their claims use are in packing_terms.stet.

part of rumors

// Returns the news to attach to a packet that has this many bytes to spare, and records the sends.
// The least repeated items go first. One that doesn't fit, or that the recipient is known to have,
// is passed over for others. So is one that another member may lack and has been sent less often.
// While there are members, a packet to anyone else is empty. A ride backs its item's timer off,
// unless it's to one of the item's regulars and leaves some member untold.
pub fn Rumors.pack(
  edit self,
  recipient: Peer,
  room: Int,
  now: MonotonicTime,
) -> List<News<Subject>> {
  claim terminates
  claim (old self).size_of_all(result) <= max(room, 0)
  claim (old self).may_send(result, recipient)
  claim @spent_sends(result, old self)
  claim @timed_rides(result, recipient, old self, now)
  claim @raised_counts(result, recipient, old self)
  claim (old self).is_in_order(result)
  claim (old self).favors_least_repeated(result, recipient, room)
  claim @overdue_count(now) <= (old self).overdue_count(now)

  spec before = self
  chosen = @backlog.choose(recipient, @group, room)
  var packed = List<News<Subject>>()
  for at, subject in chosen {
    invariant packed.size == at and packed.map(news => news.subject) == chosen[..at]
    invariant before.size_of_all(packed) == chosen[..at].sum(each => before.backlog.size_of(each))
    invariant every i in at..chosen.size { identical(@item(chosen[i]), before.item(chosen[i])) }
    invariant before.may_send(packed, recipient)
    invariant @spent_sends(packed, before)
    invariant @timed_rides(packed, recipient, before, now)
    invariant @raised_counts(packed, recipient, before)
    invariant @overdue_count(now) <= before.overdue_count(now)

    spec earlier = self
    rider = @send(subject, recipient, :ride, now)
    prove every other, item in @backlog.items {
      other == subject or (earlier.item(other) is some(same) and identical(item, same))
    }

    prove if @item(subject) is some(item) {
      before.item(subject) is some(was) and @has_ridden(item, was, recipient, now)
    }

    packed.push(rider)
  }

  packed
}

// Returns a packet for the item whose timer ran out first, and records the sends. Call it until it
// returns none. The recipient is chosen at random from the members that may lack the item and have
// been sent it least, and other news rides along. An overdue item that they all have retires.
//
// With members, call it as pack_overdue(now: now), since the list is ignored. With none, the list
// stands in for them, so it has to be all of your peers. If it's empty, the timer just backs off.
pub fn Rumors.pack_overdue(
  edit self,
  peers: [Peer] = [],
  now: MonotonicTime,
) -> Packet<Subject, Peer>? {
  claim terminates
  claim if result is some(packet) { (old self).size_of_all(packet.news) <= @settings.timer_room }

  claim if result is some(packet) {
    @is_peer(packet.recipient, peers) and (old self).may_send(packet.news, packet.recipient)
  }

  claim if result is some(packet) {
    @spent_sends_or_retired(packet.news, old self, peers, now)
  } else {
    @spent_sends_or_retired([], old self, peers, now)
  }

  claim if result is some(packet) {
    @raised_counts(packet.news, packet.recipient, old self)
  } else {
    @has_same_counts(old self)
  }

  // The item whose timer it was backs off and loses its regulars, and the rest of the packet rides.
  // Any other item backs off only if it's overdue and there are no peers.
  claim every subject, item in @backlog.items {
    (old self).item(subject) is some(was)
      and if result is some(packet) and packet.news.any(news => news.subject == subject) {
        if subject == packet.news[0].subject {
          @has_led(item, was, now)
        } else {
          @has_ridden(item, was, packet.recipient, now)
        }
      } else {
        identical(item.regulars, was.regulars)
          and (item.timer == was.timer or @was_put_off(item, was, peers, now))
      }
  }

  // It sends nothing until a timer has run out.
  claim if result is some(packet) {
    packet.news.first() is some(lead)
      and (old self).item(lead.subject) is some(item)
      and item.timer.deadline <= now
  }

  // Of the items that some peer may lack, the one whose timer ran out first leads the packet.
  claim if result is some(packet) {
    packet.news.first() is some(lead)
      and (old self).item(lead.subject) is some(first)
      and every _, item in old @backlog.items {
        first.timer.deadline <= item.timer.deadline or @is_known_to_all(item, peers)
      }
  }

  claim if result is some(packet) { (old self).fills_behind_lead(packet.news, packet.recipient) }

  // It returns none only if each overdue item is known to all the peers.
  claim if result is none {
    every _, item in old @backlog.items {
      if item.timer.deadline <= now and item.timer.deadline < MonotonicTime.distant_future() {
        @is_known_to_all(item, peers)
      }
    }
  }

  // By then each of those has retired, unless there are no peers.
  claim if result is none {
    every subject, _ in @backlog.items { not (old self).is_needless(subject, peers, now) }
  }

  // Each packet leaves fewer timers overdue, so it does return none in the end.
  claim if result is not none { @overdue_count(now) < (old self).overdue_count(now) }

  // No timer is left overdue then, so a caller that waits for the next deadline doesn't spin.
  claim if result is none {
    every _, item in @backlog.items { not item.timer.has_run_out(now) }
  }

  spec before = self
  loop {
    decreases @overdue_count(now)
    invariant @spent_sends_or_retired([], before, peers, now)
    invariant @has_same_counts(before)
    invariant @overdue_count(now) <= before.overdue_count(now)
    invariant every subject, item in @backlog.items {
      if before.item(subject) is some(was) {
        identical(item.regulars, was.regulars)
          and (item.timer == was.timer or before.was_put_off(item, was, peers, now))
      }
    }

    // This follows from those above, but the proof is much quicker when it's said from both sides.
    invariant every subject, was in before.backlog.items {
      (@item(subject) is some(item) and item.timer.deadline == was.timer.deadline)
        or before.is_known_to_all(was, peers)
    }

    subject = try @backlog.first_due()
    item = @backlog.must_get(subject)
    if not item.timer.has_run_out(now) { return none }
    prove before.item(subject) is some(first) and first.timer == item.timer
    if @rng.choice(@candidates(item, peers)) is some(recipient) {
      prove every _, was in before.backlog.items {
        item.timer.deadline <= was.timer.deadline or before.is_known_to_all(was, peers)
      }

      spec ready = self
      packed = @pack_with_lead(subject, recipient, now)
      proof ready.retiring_does_not_affect_riders(before, packed, recipient)
      return Packet { recipient, news: packed }
    }

    // Until we've found our group there's nobody to tell, so we keep the item.
    if @is_alone(peers) { @put_off(subject, now) } else { @retire(subject) }
  }
}

// Returns when to call pack_overdue next, or none if nothing is waiting. Ask again after any
// change.
pub fn Rumors.next_deadline(self) -> MonotonicTime? {
  claim unreachable never called
  claim (result is none) == (@waiting_count() == 0)
  claim if result is some(time) {
    (any _, item in @backlog.items { item.timer.deadline == time })
      and every _, item in @backlog.items { time <= item.timer.deadline }
  }

  @backlog.must_get(try @backlog.first_due()).timer.deadline
}
