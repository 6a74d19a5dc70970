// The private steps of the calls in packing.stet. The terms that their claims use are in
// packing_terms.stet.

part of rumors

// Returns the peers that an item's timer may send it to.
fn Rumors.candidates(self, item: Item<Peer>, peers: [Peer]) -> List<Peer> {
  claim every peer in result { @is_peer(peer, peers) and item.may_go_to(peer, @group) }
  claim result.is_empty() == @is_known_to_all(item, peers)

  if @group.is_empty() { return peers.filter(peer => not item.holders.has(peer)) }

  item.next_in_line(@group)
}

fn Rumors.is_alone(self, peers: [Peer]) -> Bool {
  claim result == (@group.size + peers.size == 0)

  @group.is_empty() and peers.is_empty()
}

// Packs an overdue item, and then whatever can ride along with it.
fn Rumors.pack_with_lead(
  edit self,
  subject: Subject,
  recipient: Peer,
  now: MonotonicTime,
) -> List<News<Subject>> {
  claim if (old @backlog).items.has(subject) { unreachable never called }
  claim result.first() is some(first) and first.subject == subject
  claim (old self).size_of_all(result) <= @settings.timer_room
  claim if (old @backlog).items[subject].may_go_to(recipient, @group) {
    (old self).may_send(result, recipient)
  }

  claim @spent_sends(result, old self)
  claim every other, item in @backlog.items {
    (old self).item(other) is some(was)
      and if other == subject {
        @has_led(item, was, now)
      } else if result.any(news => news.subject == other) {
        @has_ridden(item, was, recipient, now)
      } else {
        item.timer == was.timer and identical(item.regulars, was.regulars)
      }
  }

  claim @raised_counts(result, recipient, old self)
  claim (old self).fills_behind_lead(result, recipient)
  claim if (old @backlog).items[subject].timer.has_run_out(now) {
    @overdue_count(now) < (old self).overdue_count(now)
  }

  spec before = self
  riders = @pack_behind(subject, recipient, now)
  spec rode = riders
  spec before_lead = self
  packed = [@send(subject, recipient, :own_timer, now)] + riders

  // The proof is much quicker and steadier with these steps.
  prove packed[1..] == rode
  prove every other: Subject {
    packed.any(news => news.subject == other)
      == (other == subject or rode.any(news => news.subject == other))
  }

  prove every other: Subject {
    other == subject
      or @sends_left(other)
        == before.sends_left(other) - (if rode.any(news => news.subject == other) { 1 } else { 0 })
  }

  prove every other, item in @backlog.items {
    other == subject or (before_lead.item(other) is some(same) and identical(item, same))
  }

  prove @changed_only_by_packing(before)
  prove @sends_left(subject) == before.sends_left(subject) - 1
  prove if @item(subject) is some(item) {
    item.raised_count(before.backlog.items[subject], recipient, before.group)
  }

  packed
}

// Packs what can ride along in the packet of a subject's timer, and leaves its own item as it is.
fn Rumors.pack_behind(
  edit self,
  subject: Subject,
  recipient: Peer,
  now: MonotonicTime,
) -> List<News<Subject>> {
  claim if (old @backlog).items.has(subject) { unreachable never called }
  claim identical(@item(subject), (old self).item(subject))
  claim every news in result { news.subject != subject }
  claim (old self).may_send(result, recipient) and (old self).is_in_order(result)
  claim @spent_sends(result, old self)
  claim @timed_rides(result, recipient, old self, now)
  claim @raised_counts(result, recipient, old self)
  claim @overdue_count(now) <= (old self).overdue_count(now)
  claim (old self).item(subject) is some(first)
    and (old self).size_of_all(result) <= @settings.timer_room - first.size
    and every other, item in old @backlog.items {
      other == subject
        or (old self).is_packed_if_it_fits(
          other,
          item,
          result,
          recipient,
          @timer_room() - first.size,
        )
    }

  // The lead stays out of the backlog for now, so that it can't also ride along with itself.
  spec before = self
  lead = @backlog.must_remove(subject)
  spec without_lead = self
  riders = @pack(recipient, @settings.timer_room - lead.size, now)

  // What pack claims of the riders also holds of the backlog that had the lead in it.
  proof without_lead.backlog.same_size_in_front(before.backlog, riders.map(news => news.subject))
  prove before.is_in_order(riders)
  prove every other, item in before.backlog.items {
    other == subject
      or before.is_packed_if_it_fits(
        other,
        item,
        riders,
        recipient,
        @settings.timer_room - lead.size,
      )
  }

  prove every other, _ in @backlog.items { other != subject and before.backlog.items.has(other) }
  prove @timed_rides(riders, recipient, before, now)
  prove @raised_counts(riders, recipient, before)
  prove @changed_only_by_packing(before)

  // Rumors claims that no two items share a serial number. The others have changed while the lead
  // was out, so without this step that takes a long search.
  prove every _, item in @backlog.items { item.serial != lead.serial }
  @backlog.put(subject, lead)
  riders
}

// Starts an item's timer again without sending it.
fn Rumors.put_off(edit self, subject: Subject, now: MonotonicTime) {
  claim if (old @backlog).items.has(subject) { unreachable never called }
  claim @spent_sends([], old self)
    and @has_same_counts(old self)
    and @changed_only(subject, old self)
  claim @item(subject) is some(item)
    and item.timer.is_backed_off((old @backlog).items[subject].timer, @settings.longest_wait, now)
    and not item.timer.has_run_out(now)
    and identical(item.regulars, (old @backlog).items[subject].regulars)
  claim if (old @backlog).items[subject].timer.has_run_out(now) {
    @overdue_count(now) < (old self).overdue_count(now)
  }

  var item = @backlog.must_remove(subject)
  item.timer.back_off(@settings.longest_wait, now, edit @rng)
  @backlog.put(subject, item)
}

// Drops an item without sending it, and keeps its version.
fn Rumors.retire(edit self, subject: Subject) {
  claim @item(subject) is none
    and @changed_only(subject, old self)
    and @changed_only_by_packing(old self)
  claim every now: MonotonicTime {
    if (old self).item(subject) is some(item) and item.timer.has_run_out(now) {
      @overdue_count(now) < (old self).overdue_count(now)
    }
  }

  _ = @backlog.remove(subject)
}

// Going in another item's timer packet is a ride.
type Occasion = ride | own_timer

// Spends one send of a waiting item, and retires it if that was its last.
fn Rumors.send(
  edit self,
  subject: Subject,
  recipient: Peer,
  occasion: Occasion,
  now: MonotonicTime,
) -> News<Subject> {
  claim if (old @backlog).items.has(subject) { unreachable never called }
  claim result.subject == subject and (old self).is_waiting(result)
  claim @sends_left(subject) == (old self).sends_left(subject) - 1
  claim if @item(subject) is some(back) {
    (old self).item(subject) is some(was)
      and identical(back, Item {
        ..was,
        sends: back.sends,
        counts: back.counts,
        regulars: back.regulars,
        timer: back.timer,
      })
      and back.raised_count(was, recipient, @group)
      and match occasion {
        :ride => @has_ridden(back, was, recipient, now)
        :own_timer => @has_led(back, was, now)
      }
  }

  claim @changed_only(subject, old self)
    and identical(@versions, old @versions)
    and @next_serial == old @next_serial

  claim @overdue_count(now) <= (old self).overdue_count(now)

  var item = @backlog.must_remove(subject)
  news = News { subject, version: item.version, payload: item.payload }
  item.record_send(recipient, @group)
  if item.is_finished() { return news }

  if occasion is :own_timer { item.regulars = Set() }
  if not item.keeps_timer(recipient, @group) {
    item.timer.back_off(@settings.longest_wait, now, edit @rng)
  }

  @backlog.put(subject, item)
  news
}

proof fn Rumors.retiring_does_not_affect_riders(
  self,
  before: Rumors<Subject, Peer>,
  packet: [News<Subject>],
  recipient: Peer,
) {
  require @settings == before.settings and identical(@group, before.group)
  require @fills_behind_lead(packet, recipient)
  require every news in packet { @backlog.items.has(news.subject) }
  require every subject, item in @backlog.items {
    before.item(subject) is some(was) and identical(item, was)
  }

  require every subject, was in before.backlog.items {
    @backlog.items.has(subject) or was.holders.has(recipient)
  }

  claim before.fills_behind_lead(packet, recipient)

  @backlog.same_size_in_front(before.backlog, packet[1..].map(news => news.subject))
}
