// Tries a subject that keeps changing, as a user would.

import random
import rumors { Packet, Rumors, Settings, TooLarge }
import ./helpers { deadline, door, follow_deadlines, lamp, new_rumors, start }

test "newer news takes the earlier of the old deadline and its own, and starts its wait afresh" {
  var rumors = new_rumors(members: ["ann"], seed: each(0..20))
  _ = rumors.queue(door(1), start)
  first = deadline(rumors)
  _ = rumors.queue(door(2), start + 500ms)
  expect deadline(rumors) == first and rumors.sends_left("door") == 12

  expect rumors.pack_overdue(now: start + 1s)
    == Packet<Text, Text> { recipient: "ann", news: [door(2)] }
  expect 2s <= deadline(rumors) - start <= 3s

  _ = rumors.queue(door(3), start + 1s)
  expect 1.5s <= deadline(rumors) - start <= 2s
}

test "newer news takes a deadline that's already past" {
  var rumors = new_rumors(members: ["ann"], seed: each(0..20))
  _ = rumors.queue(door(1), start)
  first = deadline(rumors)
  _ = rumors.queue(door(2), start + 5s)
  expect deadline(rumors) == first
  expect rumors.pack_overdue(now: start + 5s)?.news == [door(2)]
}

test "a forgotten item passes on no deadline" {
  var rumors = new_rumors(members: ["ann"], seed: each(0..20))
  _ = rumors.queue(door(1), start)
  rumors.forget("door")
  _ = rumors.queue(door(2), start + 5s)
  expect 5.5s <= deadline(rumors) - start <= 6s
}

test "the deadline is exactly the earlier of the two" (seed: Int, gap: u8, has_ridden: Bool) {
  var rumors = new_rumors(members: ["ann"], seed: seed)
  _ = rumors.queue(door(1), start)
  if has_ridden { _ = rumors.pack("ann", 100, start) }
  first = deadline(rumors)

  // The copy draws the same random deadline, with no item to replace.
  var afresh = copy rumors
  afresh.forget("door")
  now = start + Int(gap) * 5ms
  _ = afresh.queue(door(2), now)
  _ = rumors.queue(door(2), now)
  expect deadline(rumors) == min(first, deadline(afresh))
}

test "a subject that changes every 400 ms keeps being sent, whether it's queued or heard" {
  is_heard = each(false, true)
  var rumors = new_rumors(members: ["ann"], seed: each(0..3)), due = start + 1s
  if is_heard { rumors.add_member("bob") }
  for version in 0..9000 {
    now = start + version * 400ms
    _ = if is_heard {
      rumors.hear("bob", door(version), now)
    } else {
      rumors.queue(door(version), now)
    }

    for sent in follow_deadlines(edit rumors, until: now + 400ms) {
      expect sent.time <= due
      expect sent.packet.recipient == "ann" and sent.packet.news == [door(version)]
      due = sent.time + 1.4s
    }
  }

  expect due >= start + 1h
}

// Door 1 has ridden to Ann.
fn after_ride_to_ann(members: [Text], seed: Int) -> Rumors<Text, Text> {
  var rumors = new_rumors(members: members, seed: seed)
  _ = rumors.queue(door(1), start)
  expect rumors.pack("ann", 100, start) == [door(1)]
  rumors
}

// Door 2 has then replaced it at 1 s.
fn with_ann_as_regular(members: [Text], seed: Int) -> Rumors<Text, Text> {
  var rumors = after_ride_to_ann(members, seed)
  _ = rumors.queue(door(2), start + 1s)
  rumors
}

test "a ride to a regular leaves the timer alone, and a ride to another member doesn't" {
  var rumors = with_ann_as_regular(["ann", "bob", "cy"], each(0..20))
  first = deadline(rumors)
  expect 1s <= first - start <= 2s and rumors.untold("door") == ["ann", "bob", "cy"]

  expect rumors.pack("ann", 100, start + 1s) == [door(2)]
  expect rumors.sends_left("door") == 11 and deadline(rumors) == first
  expect rumors.pack("ann", 100, start + 1s) == []

  expect rumors.pack("bob", 100, start + 1s) == [door(2)]
  expect rumors.sends_left("door") == 10 and 2s <= deadline(rumors) - start <= 3s
}

test "a ride to a regular backs the timer off if it leaves nobody untold" {
  var rumors = with_ann_as_regular(["ann"], each(0..20))
  if each(false, true) {
    rumors.add_member("bob")
    rumors.acknowledge("bob", "door", 2)
  }

  expect rumors.pack("ann", 100, start + 1s) == [door(2)]
  expect rumors.sends_left("door") == 11 and 2s <= deadline(rumors) - start <= 3s
}

test "a peer that's forgotten or removed stops being a regular" {
  var rumors = with_ann_as_regular(["ann", "bob", "cy"], each(0..20))
  if each(false, true) {
    rumors.remove_member("ann")
    rumors.add_member("ann")
  } else {
    rumors.forget_peer("ann")
  }

  expect rumors.pack("ann", 100, start + 1s) == [door(2)]
  expect rumors.sends_left("door") == 11 and 2s <= deadline(rumors) - start <= 3s
}

test "a member stays a regular through versions that it isn't sent" {
  var rumors = with_ann_as_regular(["ann", "bob"], each(0..20))
  _ = rumors.hear("dee", door(3), start + 1s)
  first = deadline(rumors)
  expect rumors.pack("ann", 100, start + 1s) == [door(3)] and deadline(rumors) == first
}

test "a retired item passes on no deadline and no regulars" {
  settings = Settings { allowed_sends: 2 }
  var rumors = new_rumors(settings, members: ["ann", "bob", "cy"], seed: each(0..20))
  _ = rumors.queue(door(1), start)
  for member in ["ann", "bob"] { expect rumors.pack(member, 100, start) == [door(1)] }
  expect rumors.waiting_count() == 0

  _ = rumors.queue(door(2), start + 5s)
  expect 5.5s <= deadline(rumors) - start <= 6s
  expect rumors.pack("ann", 100, start + 5s) == [door(2)]
  expect 6s <= deadline(rumors) - start <= 7s
}

test "heard news that's too large drops the old item's deadline and regulars" {
  var rumors = after_ride_to_ann(["ann", "bob"], each(0..20))
  expect rumors.hear("bob", door(2, size: 1300), start + 5s) fails TooLarge { .. }

  _ = rumors.queue(door(3), start + 5s)
  expect 5.5s <= deadline(rumors) - start <= 6s
  expect rumors.pack("ann", 100, start + 5s) == [door(3)]
  expect 6s <= deadline(rumors) - start <= 7s
}

test "an item still passes on its deadline and regulars after our own news is refused" {
  var rumors = after_ride_to_ann(["ann", "bob"], each(0..20))
  first = deadline(rumors)
  expect rumors.queue(door(2, size: 1300), start + 5s) fails TooLarge { .. }

  _ = rumors.queue(door(3), start + 5s)
  expect deadline(rumors) == first and 1s <= first - start <= 2s
  expect rumors.pack("ann", 100, start + 5s) == [door(3)] and deadline(rumors) == first
  expect rumors.pack_overdue(now: start + 5s)
    == Packet<Text, Text> { recipient: "bob", news: [door(3)] }
}

test "an item loses its regulars when its own timer sends it" {
  var rumors = with_ann_as_regular(["ann", "bob", "cy"], each(0..20))
  expect rumors.pack("ann", 100, start + 1s) == [door(2)]
  told = rumors.pack_overdue(now: start + 2s)?.recipient else panic("its timer has run out")

  // The ride didn't double the wait.
  expect told != "ann" and 3s <= deadline(rumors) - start <= 4s

  // Both are regulars of door 3, and its timer goes to at most one of them.
  rumors.add_member("dee")
  _ = rumors.queue(door(3), start + 2s)
  told_next = rumors.pack_overdue(now: start + 3s)?.recipient else panic("its timer has run out")
  expect rumors.pack(if told_next == "ann" { told } else { "ann" }, 100, start + 3s) == [door(3)]
  expect 5s <= deadline(rumors) - start <= 7s
}

test "an overdue item that rides to a regular in another's timer packet still gets its own" {
  var rumors = with_ann_as_regular(["ann", "bob"], each(0..20))
  first = deadline(rumors)
  _ = rumors.hear("bob", lamp(7), start)

  now = start + 2s
  expect rumors.pack_overdue(now: now)
    == Packet<Text, Text> { recipient: "ann", news: [lamp(7), door(2)] }
  expect deadline(rumors) == first
  expect rumors.pack_overdue(now: now) == Packet<Text, Text> { recipient: "bob", news: [door(2)] }
  expect rumors.pack_overdue(now: now) is none
}

test "a subject that changes each second reaches the members that get no rides" {
  var rumors = new_rumors(members: ["ann", "bob", "cy"], seed: each(0..3)), told = List<Text>()
  for version in 0..3600 {
    now = start + version * 1s
    _ = rumors.queue(door(version), now)
    expect rumors.pack("ann", 100, now) == [door(version)]
    for sent in follow_deadlines(edit rumors, until: now + 1s) { told.push(sent.packet.recipient) }
  }

  for member in ["bob", "cy"] { expect told.count(each => each == member) >= 1500 }
}

test "however often a subject changes, rides to busy members don't keep it from the rest" (
  seed: u32,
) {
  var rng = random.new(seed)
  members = List.filled_by(rng.between(2, 5), n => "{n}")
  busy = members[..rng.below(members.size)]
  period = rng.between(100, 2000) * 1ms
  var rumors = new_rumors(members: members, seed: seed), told = Set<Text>()

  // In this time the timers draw a recipient so often that chance can't explain a miss.
  for version in 0..5m.ms() / period.ms() {
    now = start + version * period
    _ = if rng.chance(0.5) {
      rumors.hear("outsider", door(version), now)
    } else {
      rumors.queue(door(version), now)
    }

    for member in busy {
      if rumors.pack(member, 100, now) == [door(version)] { told.add(member) }
    }

    for sent in follow_deadlines(edit rumors, until: now + period) {
      told.add(sent.packet.recipient)
    }
  }

  expect told == Set.of(members)
}
