// Makes many calls on a large backlog. Each test takes under a second while a call visits only a
// few items, and minutes if it visits them all. So if one runs out of time, don't give it more.

import rumors { News, RoomTooSmall, Rumors, Settings }
import ./helpers { start }

const item_count = 100_000

fn numbered_news(subject: Int, size: Size) -> News<Int> {
  News { subject, version: 1, payload: List.filled(size, u8(0)) }
}

// Its items take from 20 to 39 bytes.
fn large_backlog() -> Rumors<Int, Int> {
  var rumors = Rumors<Int, Int>.new(Settings { allowed_sends: 2 * item_count }, 1)
  for subject in 0..item_count {
    _ = rumors.queue(numbered_news(subject, 20 + subject % 20), start) catch e { panic("{e}") }
  }

  rumors
}

test "a nearly full packet skips the items that are too large, and finds the one that fits" {
  var rumors = large_backlog()
  small = numbered_news(item_count, 19)
  _ = rumors.queue(small, start)
  for _ in 0..item_count { expect rumors.pack(0, 19, start) == [small] }
}

test "a packet that fills up skips the rest" {
  var rumors = large_backlog()
  for _ in 0..item_count { expect rumors.pack(0, 39, start).size == 1 }
}

test "a timer is found without visiting the others" {
  var rumors = large_backlog()
  for _ in 0..item_count {
    deadline = rumors.next_deadline() else panic("nothing is waiting")
    expect rumors.pack_overdue([], deadline) is none
  }
}

test "an item that every peer has retires without a visit to the others" {
  var rumors = large_backlog()
  for subject in 0..item_count { rumors.acknowledge(0, subject, 1) }
  while rumors.next_deadline() is some(now) { expect rumors.pack_overdue([0], now) is none }
}

test "a call about one subject doesn't visit the others" {
  var rumors = large_backlog()
  for subject in 0..item_count {
    expect rumors.hear(0, numbered_news(subject, 20), start) == :same
    rumors.acknowledge(1, subject, 1)
    rumors.forget(subject)
  }

  expect rumors.waiting_count() == 0
}

test "asking for the same room or a larger one visits no items" {
  var rumors = large_backlog()
  rumors.set_timer_room(39)
  for room in 40..40 + item_count {
    rumors.set_timer_room(room)
    rumors.set_timer_room(room)
  }

  expect rumors.set_timer_room(38) fails RoomTooSmall { room: 38, least_room: 39 }
}

test "a packet to a peer that isn't a member visits no items" {
  var rumors = large_backlog()
  rumors.add_member(0)
  for _ in 0..item_count { expect rumors.pack(1, 100, start) == [] }
}

test "neither queuing nor a ride visits the members that its item has had nothing to do with" {
  var rumors = Rumors<Int, Int>.new(Settings {}, 1)
  for member in 0..item_count { rumors.add_member(member) }
  for member in 0..item_count {
    _ = rumors.queue(numbered_news(0, 10), start)
    expect rumors.pack(member, 100, start).size == 1
    expect rumors.pack(member, 100, start).size == 0
    expect rumors.pack_overdue(now: start) is none
    rumors.forget(0)
  }
}

test "neither newer news nor a ride to a regular visits the other regulars" {
  var rumors = Rumors<Int, Int>.new(Settings {}, 1)
  for member in 0..item_count { rumors.add_member(member) }

  // The second time round, every member is a regular.
  for version in 0..2 * item_count {
    _ = rumors.queue(News { ..numbered_news(0, 10), version: u64(version) }, start)
    expect rumors.pack(version % item_count, 100, start).size == 1
  }
}

test "each of 10,000 items goes to 12 different members of 10,000" {
  count = 10_000
  var rumors = Rumors<Int, Int>.new(Settings {}, 1), told = List.filled(count, List<Int>())
  for member in 0..count { rumors.add_member(member) }
  for subject in 0..count { _ = rumors.queue(numbered_news(subject, 10), start) }
  while rumors.waiting_count() > 0 {
    for member in 0..count {
      for sent in rumors.pack(member, 100, start) { told[sent.subject].push(member) }
    }
  }

  expect told.all(members => members.size == 12 and Set.of(members).size == 12)
}
