// The calls that bring news in, and those that read what's held about it.

part of rumors

// Queues news of your own. If it's newer, it replaces whatever was waiting about its subject, and
// starts afresh, but with no later a deadline. Otherwise nothing changes. allowed_sends overrides
// the settings for this item.
pub fn Rumors.queue(
  edit self,
  take news: News<Subject>,
  now: MonotonicTime,
  allowed_sends: Count? = none,
) -> Freshness fails TooLarge {
  spec given = old news
  spec newest = (old self).version(given.subject)
  spec is_newer = newest is none or (newest is some(seen) and given.version > seen)

  claim fails == (is_newer and @size_of(given) > @settings.timer_room)
  claim if fails TooLarge(refusal) {
    refusal.size == @size_of(given) and refusal.timer_room == @timer_room()
  }

  claim if succeeds {
    (result == :newer) == is_newer and (result == :same) == (newest == given.version)
  }

  // Older, repeated or refused news changes nothing.
  claim if fails or not is_newer { identical(self, old self) }

  // Newer news is what waits now, with all of its sends.
  claim if succeeds and is_newer {
    @is_waiting(given)
      and @sends_left(given.subject) == (allowed_sends else (old self).usual_sends())
  }

  // Just those peers are taken to have it that have already acknowledged it.
  claim if succeeds and is_newer {
    @item(given.subject) is some(item) and item.speakers.is_empty() and every peer: Peer {
      item.holders.has(peer) == (old self).is_ahead(peer, given.subject, given.version)
    }
  }

  claim if succeeds and is_newer { @is_fresh(given.subject, old self, now) }

  claim @changed_only(given.subject, old self)

  freshness = @freshness(news.subject, news.version)
  if freshness != :newer { return freshness }

  size = news.payload.size + @settings.item_overhead
  if size > @settings.timer_room { fail TooLarge { size, timer_room: @settings.timer_room } }

  allowance = allowed_sends else @usual_sends()
  News { subject, version, payload } = take news
  @versions[subject] = version
  var item = Item {
    serial: @next_serial,
    version,
    payload,
    size,
    allowed_sends: allowance,
    timer: Timer.start(@settings.first_wait, now, edit @rng),
    holders: @ahead.catch_up(subject, version),
  }

  if @backlog.remove(subject) is some(replaced) { item.take_over(replaced) }
  @next_serial += 1

  // Rumors claims that only newest versions wait. That didn't hold until the replaced item was
  // removed, and the prover needs telling that it does again.
  prove every other, each in @backlog.items { @versions.get(other) == each.version }

  // It also claims that only members are regulars. Without this step, it takes a long search to see
  // that for those that were taken over.
  prove item.tracks_only(@group)
  @backlog.put(subject, item)
  :newer
}

// Reports news that a peer said, whether to you or to someone else. Newer news is queued, to be
// passed on. Unless it's older, the peer is then known to have it, and counts toward quiet_after.
// Newer news that's too large fails, but its version counts as seen, and any older item is dropped.
pub fn Rumors.hear(
  edit self,
  peer: Peer,
  take news: News<Subject>,
  now: MonotonicTime,
  allowed_sends: Count? = none,
) -> Freshness fails TooLarge {
  spec given = old news
  spec freshness_before = (old self).freshness(given.subject, given.version)

  claim fails == (freshness_before == :newer and @size_of(given) > @settings.timer_room)
  claim if fails TooLarge(refusal) {
    refusal.size == @size_of(given) and refusal.timer_room == @timer_room()
  }

  claim if succeeds { result == freshness_before }
  claim if freshness_before == :older { identical(self, old self) }

  // News that's too large leaves nothing to send about its subject.
  claim if fails { @item(given.subject) is none }

  // The next version is still news, even if this call has suppressed or refused the item.
  claim if freshness_before != :older { @version(given.subject) == given.version }

  // Newer news waits with all of its sends, unless one peer is enough to suppress it.
  claim if succeeds and result == :newer {
    if @settings.quiet_after == 1 {
      @sends_left(given.subject) == 0
    } else {
      @is_waiting(given)
        and @sends_left(given.subject) == (allowed_sends else (old self).usual_sends())
    }
  }

  claim if succeeds and result == :newer and @settings.quiet_after > 1 {
    @is_fresh(given.subject, old self, now)
  }

  // A repeat suppresses an item just when it's from the last peer needed, and costs it no send.
  claim if succeeds and result == :same {
    if (old self).item(given.subject) is some(item) {
      if not item.speakers.has(peer) and item.speakers.size + 1 >= @settings.quiet_after {
        @sends_left(given.subject) == 0
      } else {
        @sends_left(given.subject) == (old self).sends_left(given.subject)
      }
    } else {
      @sends_left(given.subject) == 0
    }
  }

  // The peer is the only one added to those who have said it, and a repeat changes nothing else.
  claim if succeeds and result == :newer and @item(given.subject) is some(item) {
    item.speakers.size == 1 and every other: Peer {
      other == peer
        or item.holders.has(other) == (old self).is_ahead(other, given.subject, given.version)
    }
  }

  claim if succeeds and result == :same and @item(given.subject) is some(item) {
    (old self).item(given.subject) is some(was)
      and identical(item, Item { ..was, holders: item.holders, speakers: item.speakers })
      and every other: Peer {
        other == peer
          or (item.speakers.has(other) == was.speakers.has(other)
            and item.holders.has(other) == was.holders.has(other))
      }
  }

  claim if succeeds and result != :older and @item(given.subject) is some(item) {
    item.holders.has(peer) and item.speakers.has(peer)
  }

  claim @changed_only(given.subject, old self)

  (subject, version) = (news.subject, news.version)
  freshness = @queue(news, now, allowed_sends) catch refusal {
    // We can't pass it on, but it has still made what we hold out of date.
    @versions[subject] = version
    _ = @backlog.remove(subject)
    _ = @ahead.catch_up(subject, version)
    fail refusal
  }

  if freshness != :older { @add_speaker(peer, subject) }
  freshness
}

// Returns the newest version that has been seen, even if its item has retired.
pub fn Rumors.version(self, subject: Subject) -> u64? { @versions.get(subject) }

pub fn Rumors.freshness(self, subject: Subject, version: u64) -> Freshness {
  claim (result == :same) == (@version(subject) == version)
  claim (result == :older) == (@version(subject) is some(seen) and version < seen)

  newest = @version(subject) else return :newer
  if version > newest { :newer } else if version == newest { :same } else { :older }
}

// Returns how many more times a subject's news may be sent, which is 0 if none is waiting.
pub fn Rumors.sends_left(self, subject: Subject) -> Int {
  @backlog.items.get(subject)?.sends_left() else 0
}

// Returns the number of items that are waiting to be sent.
pub fn Rumors.waiting_count(self) -> Size { @backlog.items.size }

// Returns how many sends newer news is allowed, unless it's given its own allowance.
fn Rumors.usual_sends(self) -> Count {
  claim if @settings.sends_per_doubling is some(sends) and @group.size > 0 {
    every digits in 1..=63 {
      if (1 << (digits - 1)) <= @group.size < (1 << digits) { result == sends * digits }
    }
  } else {
    result == @settings.allowed_sends
  }

  if @settings.sends_per_doubling is some(sends) and not @group.is_empty() {
    sends * @group.size.bit_width()
  } else {
    @settings.allowed_sends
  }
}

fn Rumors.add_speaker(edit self, peer: Peer, subject: Subject) {
  claim unreachable never called
  claim @changed_only(subject, old self) and identical(@versions, old @versions)
  claim (@item(subject) is not none)
    == ((old self).item(subject) is some(was)
      and (was.speakers.has(peer) or was.speakers.size + 1 < @settings.quiet_after))
  claim if @item(subject) is some(back) {
    (old self).item(subject) is some(was)
      and identical(back, Item { ..was, holders: back.holders, speakers: back.speakers })
      and back.speakers.size == was.speakers.size + (if was.speakers.has(peer) { 0 } else { 1 })
      and every other: Peer {
        back.speakers.has(other) == (other == peer or was.speakers.has(other))
          and back.holders.has(other) == (other == peer or was.holders.has(other))
      }
  }

  var item = @backlog.remove(subject) else return
  item.holders.add(peer)
  item.speakers.add(peer)
  if item.speakers.size < @settings.quiet_after { @backlog.put(subject, item) }
}

// Only the claims above use this term. Their others are in shared_terms.stet.

// The item hasn't been sent, its first wait begins now, and it's the youngest that's waiting. It
// gets its regulars from any item that it replaced, and that item's deadline if it's the earlier.
spec fn Rumors.is_fresh(
  self,
  subject: Subject,
  before: Rumors<Subject, Peer>,
  now: MonotonicTime,
) -> Bool {
  @item(subject) is some(item)
    and item.sends == 0
    and item.counts.is_empty()
    and item.timer.wait == @settings.first_wait
    and (if before.item(subject) is some(was) {
      item.timer.runs_from_until(now, was.timer.deadline) and every peer: Peer {
        item.regulars.has(peer) == (was.regulars.has(peer) or was.count(peer) > 0)
      }
    } else {
      item.timer.runs_from(now) and item.regulars.is_empty()
    })
    and every _, other in @backlog.items { other.serial <= item.serial }
}
