import ./tests/helpers { deadline, door, follow_deadlines, lamp, new_rumors, news, start }

test "the defaults are those that the README gives" {
  expect Settings {} == Settings {
    allowed_sends: 12,
    sends_per_doubling: none,
    quiet_after: 8,
    item_overhead: 0,
    timer_room: 1200,
    first_wait: 1s,
    longest_wait: 30s,
  }
}

test "only newer news is queued" {
  var rumors = new_rumors(Settings { allowed_sends: 3 })
  expect rumors.queue(news("a", 5), start) == :newer
  expect rumors.queue(news("a", 5), start, allowed_sends: 9) == :same
  expect rumors.queue(news("a", 4), start, allowed_sends: 9) == :older
  expect rumors.version("a") == 5 and rumors.sends_left("a") == 3

  expect rumors.queue(news("a", 6), start, allowed_sends: 9) == :newer
  expect rumors.version("a") == 6 and rumors.sends_left("a") == 9
  expect rumors.waiting_count() == 1
}

test "each subject has its own versions, over the whole range" {
  var rumors = new_rumors()
  expect rumors.queue(news("a", u64.max_value()), start) == :newer
  expect rumors.queue(news("b", 0), start) == :newer
  expect rumors.queue(news("a", 0), start) == :older
  expect rumors.waiting_count() == 2
}

test "a forgotten subject starts from nothing" {
  var rumors = new_rumors()
  _ = rumors.queue(news("a", 5), start)
  rumors.forget("a")
  expect rumors.version("a") is none and rumors.sends_left("a") == 0
  expect rumors.queue(news("a", 1), start) == :newer
}

fn subjects(packet: [News<Text>]) -> Text { packet.map(each => each.subject).join(" ") }

test "an item retires after exactly its allowed sends" {
  allowed_sends = each(1, 2, 7)
  var rumors = new_rumors(Settings { allowed_sends })
  _ = rumors.queue(news("a", 1), start)
  for _ in 0..allowed_sends { expect rumors.pack("ann", 100, start) == [news("a", 1)] }
  expect rumors.pack("ann", 100, start) == [] and rumors.waiting_count() == 0
}

test "an echo doesn't revive retired news" {
  var rumors = new_rumors(Settings { allowed_sends: 1 })
  _ = rumors.queue(news("a", 5), start)
  _ = rumors.pack("ann", 100, start)
  expect rumors.queue(news("a", 5), start) == :same and rumors.queue(news("a", 4), start) == :older
  expect rumors.pack("ann", 100, start) == []
}

test "newer news is sent in place of older, with a fresh count" {
  var rumors = new_rumors(Settings { allowed_sends: 2 })
  _ = rumors.queue(news("a", 1), start)
  _ = rumors.pack("ann", 100, start)
  _ = rumors.queue(news("a", 2), start)
  _ = rumors.queue(news("a", 2, size: 3), start)
  _ = rumors.queue(news("a", 1), start)
  for _ in 0..2 { expect rumors.pack("ann", 100, start) == [news("a", 2)] }
  expect rumors.pack("ann", 100, start) == []
}

test "the least sent go first, and among equals the oldest" {
  var rumors = new_rumors()
  for subject in ["c", "a", "b"] { _ = rumors.queue(news(subject, 1), start) }
  expect subjects(rumors.pack("ann", 20, start)) == "c a"
  expect subjects(rumors.pack("ann", 20, start)) == "b c"
  _ = rumors.queue(news("d", 1), start)
  expect subjects(rumors.pack("ann", 40, start)) == "d a b c"
}

test "smaller items fill the gap that a larger one can't" {
  var rumors = new_rumors()
  _ = rumors.queue(news("tiny", 1, size: 1), start)
  _ = rumors.pack("ann", 1, start)
  for size in [4, 50, 7, 6] { _ = rumors.queue(news("{size}", 1, size), start) }
  expect subjects(rumors.pack("ann", 12, start)) == "7 4 tiny"
  expect rumors.sends_left("50") == 12 and rumors.sends_left("6") == 12
}

test "each item's overhead counts against the room" {
  var rumors = new_rumors(Settings { item_overhead: 2 })
  for subject in ["a", "b"] { _ = rumors.queue(news(subject, 1), start) }
  expect rumors.pack("ann", 11, start).size == 0
  expect rumors.pack("ann", 23, start).size == 1
  expect rumors.pack("ann", 24, start).size == 2
}

test "an empty payload fits in a full packet, but not in one that's over its limit" {
  var rumors = new_rumors()
  _ = rumors.queue(news("a", 1, size: 0), start)
  expect rumors.pack("ann", each(-1, Int.min_value()), start) == []
  expect subjects(rumors.pack("ann", each(0, Int.max_value()), start)) == "a"
}

test "news from a peer is passed on to the others, and not back" {
  var rumors = new_rumors()
  expect rumors.hear("ann", news("a", 1), start) == :newer
  expect rumors.pack("ann", 100, start) == [] and rumors.sends_left("a") == 12
  expect rumors.pack("bob", 100, start) == [news("a", 1)]
}

test "a peer with older news is still sent the newer" {
  var rumors = new_rumors(Settings { quiet_after: 2 })
  _ = rumors.hear("ann", news("a", 1), start)
  _ = rumors.queue(news("a", 2), start)
  for peer in ["ann", "bob"] { expect rumors.hear(peer, news("a", 1), start) == :older }
  rumors.acknowledge("ann", "a", 1)
  expect rumors.pack("ann", 100, start) == [news("a", 2)]
}

test "it takes different peers to suppress an item, and it stays suppressed" {
  var rumors = new_rumors(Settings { quiet_after: 3 })
  _ = rumors.queue(news("a", 1), start)
  for peer in ["ann", "ann", "bob", "ann"] {
    expect rumors.hear(peer, news("a", 1), start) == :same
  }

  expect rumors.sends_left("a") == 12

  for peer in ["cat", "dan"] {
    expect rumors.hear(peer, news("a", 1), start) == :same
    expect rumors.pack("eve", 100, start) == []
  }
}

test "an acknowledgment spares that peer, and suppresses nothing" {
  var rumors = new_rumors(Settings { quiet_after: 1 })
  _ = rumors.queue(news("a", 1), start)
  rumors.acknowledge("ann", "a", each(1, 2))
  expect rumors.pack("ann", 100, start) == [] and rumors.pack("bob", 100, start) == [news("a", 1)]
}

test "a peer that acknowledged news before we heard it isn't sent it" {
  var rumors = new_rumors(Settings { allowed_sends: 1 })
  if each(true, false) { _ = rumors.queue(news("a", 1), start) }
  rumors.acknowledge("ann", "a", 2)
  _ = rumors.hear("bob", news("a", 2), start)
  expect rumors.pack("ann", 100, start) == []

  // The timer gets a copy, since it retires the item.
  var later = copy rumors
  expect later.pack_overdue(["ann", "bob"], start + 1s) is none
  expect rumors.pack("cat", 100, start) == [news("a", 2)]
}

test "a peer that restarts is told again, but counts only once" {
  var rumors = new_rumors(Settings { quiet_after: 2 })
  _ = rumors.hear("ann", news("a", 1), start)
  rumors.forget_peer("ann")
  expect rumors.pack("ann", 100, start) == [news("a", 1)]
  _ = rumors.hear("ann", news("a", 1), start)
  expect rumors.sends_left("a") == 11
}

test "of two items sent equally often, the one that fewer peers have said goes first" {
  var rumors = new_rumors()
  _ = rumors.hear("bob", news("heard", 1), start)
  _ = rumors.queue(news("own", 1), start)
  expect subjects(rumors.pack("ann", 100, start)) == "own heard"
}

test "an item with no ride is sent by its timer, at ever longer waits" {
  settings = Settings { allowed_sends: 5, first_wait: 1s, longest_wait: 5s }
  var rumors = new_rumors(settings, seed: each(0..20)), now = start
  _ = rumors.queue(news("a", 1), now)
  for wait in [1s, 2s, 4s, 5s, 5s] {
    expect wait / 2 <= deadline(rumors) - now <= wait
    now = deadline(rumors)
    expect rumors.pack_overdue(["ann"], now - 1us) is none
    expect rumors.pack_overdue(["ann"], now)?.news == [news("a", 1)]
  }

  expect rumors.next_deadline() is none
}

// Returns when each of an item's timers ran out, and whom it told.
fn timer_history(seed: i128) -> List<(MonotonicTime, Text)> {
  var rumors = new_rumors(seed: seed), history = List<(MonotonicTime, Text)>()
  _ = rumors.queue(news("a", 1), start)
  while rumors.next_deadline() is some(now) {
    packet = rumors.pack_overdue(["ann", "bob", "cat"], now) else panic("a timer has run out")
    history.push((now, packet.recipient))
  }

  history
}

test "the same seed gives the same run" (seed: Int) {
  expect timer_history(seed) == timer_history(seed)
}

test "members with their own seeds don't speak together, or all to one peer" {
  histories = List.filled_by(30, seed => timer_history(seed))
  for send in 0..Settings {}.allowed_sends {
    expect Set.of(histories.map(history => history[send].0)).size == 30
    expect Set.of(histories.map(history => history[send].1)).size == 3
  }
}

test "members seeded by IPv6 addresses that differ only in their subnet don't speak together" {
  // These are 2001:db8:0:1::1 and 2001:db8:0:2::1.
  one: i128 = (0x2001_0db8_0000_0001 << 64) + 1
  other: i128 = (0x2001_0db8_0000_0002 << 64) + 1
  expect timer_history(one) != timer_history(other)
}

test "every bit of a seed changes the run, each in its own way" (seed: i128) {
  seeds = [seed] + List.filled_by(128, bit => seed ^ (i128(1) <<% bit))
  expect Set.of(seeds.map(timer_history)).size == seeds.size
}

test "each timer that a member starts gets a new random deadline" {
  var rumors = new_rumors(Settings { first_wait: 1h, longest_wait: 1h })
  var deadlines = Set<MonotonicTime>()
  for version in 0..20 {
    _ = rumors.queue(news("a", u64(version)), start)
    deadlines.add(deadline(rumors))
    _ = rumors.pack("ann", 100, start)
    deadlines.add(deadline(rumors))
    rumors.forget("a")
  }

  expect deadlines.size == 40
}

test "a ride puts the timer off, and newer news starts it afresh" {
  var rumors = new_rumors()
  _ = rumors.queue(news("a", 1), start)
  _ = rumors.pack("ann", 100, start + 400ms)
  expect deadline(rumors) >= start + 1400ms
  _ = rumors.queue(news("a", 2), start + 400ms)
  expect deadline(rumors) <= start + 1400ms
}

test "items that share a timer's packet all back off" {
  var rumors = new_rumors(), now = start
  for n in 0..20 { _ = rumors.queue(news("{n}", 1), now) }
  for wait in [1s, 2s, 4s, 8s] {
    expect deadline(rumors) - now >= wait / 2
    now = deadline(rumors)
    expect rumors.pack_overdue(["ann"], now)?.news.size == 20
  }
}

test "a timer's own item leads its packet, though a ride would put the least sent first" {
  var rumors = new_rumors(members: ["ann"], seed: each(0..20))
  _ = rumors.queue(door(1), start)
  expect rumors.pack("ann", 100, start) == [door(1)]
  _ = rumors.queue(lamp(1), start + 2s)

  var with_ride = copy rumors
  expect with_ride.pack("ann", 100, start + 2s) == [lamp(1), door(1)]
  expect rumors.pack_overdue(now: start + 2s)?.news == [door(1), lamp(1)]
  expect rumors.sends_left("door") == 10 and rumors.sends_left("lamp") == 11
}

test "a timer's packet stays within timer_room, and larger news is refused" {
  var rumors = new_rumors(Settings { timer_room: 24, item_overhead: 2 })
  for subject in ["a", "b", "c"] { _ = rumors.queue(news(subject, 1), start) }
  expect rumors.pack_overdue(["ann"], start + 1s)?.news.size == 2

  expect rumors.queue(news("a", 2, size: 23), start) fails TooLarge { size: 25, timer_room: 24 }
  expect rumors.version("a") == 1
  expect rumors.queue(news("a", 2, size: 22), start) == :newer
  expect rumors.hear("ann", news("a", 3, size: 23), start) fails TooLarge { size: 25, .. }
  expect rumors.version("a") == 3
}

test "newer news that's heard but too large stops the older, and counts as seen" {
  var rumors = new_rumors()
  _ = rumors.queue(door(1), start)
  large = door(3, size: 1300)
  expect rumors.hear("ann", large, start) fails TooLarge { size: 1300, timer_room: 1200 }
  expect rumors.pack("ann", 100, start) == []
  expect rumors.version("door") == 3
  expect rumors.waiting_count() == 0 and rumors.next_deadline() is none

  expect rumors.hear("bob", door(2), start) == :older
  expect rumors.hear("bob", door(2, size: 1300), start) == :older
  expect rumors.hear("bob", large, start) == :same
  expect rumors.hear("bob", door(3), start) == :same
  expect rumors.queue(door(3), start) == :same
  expect rumors.waiting_count() == 0

  expect rumors.hear("bob", door(4), start) == :newer and rumors.sends_left("door") == 12
}

test "our own news that's too large can be shortened and queued again" {
  var rumors = new_rumors()
  _ = rumors.queue(door(1), start)
  expect rumors.queue(door(3, size: 1201), start) fails TooLarge { .. }
  expect rumors.version("door") == 1 and rumors.sends_left("door") == 12
  expect rumors.queue(door(3, size: 1200), start) == :newer
}

test "older or repeated news changes nothing, and isn't refused even if it's too large" {
  var rumors = new_rumors(members: ["ann", "bob"], seed: each(0..20))
  _ = rumors.queue(door(2), start)
  expect rumors.pack("ann", 100, start) == [door(2)]
  due = deadline(rumors)

  expect rumors.hear("bob", door(1), start) == :older
  expect rumors.queue(door(1, size: 1300), start) == :older
  expect rumors.queue(door(2, size: 1300), start) == :same
  expect rumors.sends_left("door") == 11 and deadline(rumors) == due
  expect rumors.untold("door") == ["bob"]
}

test "an acknowledgment of a later version outlasts news that's too large" {
  var rumors = new_rumors()
  rumors.acknowledge("bob", "door", 4)
  expect rumors.hear("ann", door(3, size: 1201), start) fails TooLarge { .. }
  expect rumors.version("door") == 3
  expect rumors.queue(door(4), start) == :newer
  expect rumors.pack("bob", 100, start) == []
  expect rumors.pack("ann", 100, start) == [door(4)]
}

test "an early acknowledgment is dropped when its news arrives, even if that's too large" {
  var rumors = new_rumors()
  rumors.acknowledge("bob", "door", 3)
  _ = rumors.hear("ann", door(3, size: each(10, 1201)), start) catch _ {}
  expect rumors.ahead == Ahead.new()
}

test "a refusal names both sizes" {
  expect "{TooLarge { size: 25, timer_room: 24 }}"
    == "the news takes 25 bytes, but timer_room is 24"
}

test "a timer picks among all the peers that lack its item" {
  var rumors = new_rumors(Settings { allowed_sends: 40 }), told = Set<Text>()
  _ = rumors.hear("ann", news("a", 1), start)
  while rumors.next_deadline() is some(now) {
    told.add(rumors.pack_overdue(["ann", "bob", "cat"], now)?.recipient else "nobody")
  }

  expect told == Set.of<Text>(["bob", "cat"])
}

test "a timer picks evenly in a large group" {
  var rumors = new_rumors(Settings { allowed_sends: 10_000 }), counts = List.filled(50, 0)
  peers = List.filled_by(counts.size, n => "{n}")
  _ = rumors.queue(news("a", 1), start)
  while rumors.next_deadline() is some(now) {
    packet = rumors.pack_overdue(peers, now) else panic("a timer has run out")
    counts[peers.find(packet.recipient) else panic("it's one of the peers")] += 1
  }

  expect counts.all(count => 130 <= count <= 270)
}

test "an overdue item that every peer has retires, and keeps its version" {
  var rumors = new_rumors()
  _ = rumors.hear("ann", lamp(7), start)
  expect rumors.pack_overdue(["ann"], start + 1s) is none
  expect rumors.waiting_count() == 0 and rumors.next_deadline() is none
  expect rumors.version("lamp") == 7
  expect rumors.hear("bob", lamp(7), start + 1s) == :same
  expect rumors.pack("cy", 100, start + 1s) == []
}

test "before its timer runs out, or with no peers, an item keeps its sends for a newcomer" {
  var rumors = new_rumors()
  _ = rumors.hear("ann", lamp(7), start)
  expect rumors.pack_overdue(["ann"], start + 400ms) is none and rumors.sends_left("lamp") == 12
  expect rumors.pack_overdue([], start + 1s) is none and rumors.sends_left("lamp") == 12
  expect start + 2s <= deadline(rumors) <= start + 3s
  expect rumors.pack("bob", 100, start + 1s) == [lamp(7)]
  expect rumors.sends_left("lamp") == 11
  expect rumors.pack_overdue(["ann", "bob"], start + 5s)?.recipient == "bob"
}

test "of two overdue items, the one that every peer has retires, and the other is sent" {
  // Either timer may run out first.
  var rumors = new_rumors(seed: each(0..20))
  for subject in ["door", "bell"] {
    _ = rumors.queue(news(subject, 1), start)
    rumors.acknowledge("ann", subject, 1)
  }

  rumors.acknowledge("bob", "door", 1)
  expect rumors.pack_overdue(["ann", "bob"], start + 1s)
    == Packet<Text, Text> { recipient: "bob", news: [news("bell", 1)] }
  expect rumors.pack_overdue(["ann", "bob"], start + 1s) is none
  expect rumors.sends_left("door") == 0 and rumors.sends_left("bell") == 11
}

test "an item doesn't retire for a peer that had it and has been forgotten" {
  var rumors = new_rumors()
  _ = rumors.queue(door(1), start)
  rumors.acknowledge("ann", "door", 1)
  rumors.forget_peer("ann")
  to_ann = Packet<Text, Text> { recipient: "ann", news: [door(1)] }
  expect follow_deadlines(edit rumors, ["ann"]).map(sent => sent.packet) == List.filled(12, to_ann)
  expect rumors.waiting_count() == 0
}

test "the README's example ends with Ann as its only peer" {
  var rumors = new_rumors(Settings { allowed_sends: 2 }, seed: each(0..20))
  open = News<Text> { subject: "door", version: 2, payload: "door 2 open".bytes }
  _ = rumors.queue(open, start)
  _ = rumors.hear("ann", News { subject: "lamp", version: 7, payload: "lamp 7 lit".bytes }, start)
  expect rumors.pack("ann", 100, start) == [open]
  expect follow_deadlines(edit rumors, ["ann"]).map(sent => sent.packet)
    == [Packet<Text, Text> { recipient: "ann", news: [open] }]
}

test "a small group that acknowledges its packets hears the news, and goes quiet" {
  ids = List.filled_by(each(2, 5, 10, 15), id => id)
  var members = ids.map(id => Rumors<Text, Int>.new(Settings {}, id))
  _ = members[0].queue(door(1), start)
  while members.filter_map(member => member.next_deadline()).min() is some(now) {
    expect now < start + 10m
    for id in ids {
      while members[id].pack_overdue(ids.filter(peer => peer != id), now) is some(packet) {
        _ = members[packet.recipient].hear(id, packet.news[0], now)
        members[id].acknowledge(packet.recipient, "door", 1)
      }
    }
  }

  expect members.all(member => member.version("door") == 1 and member.waiting_count() == 0)
}

test "suppression stops the timer" {
  var rumors = new_rumors(Settings { quiet_after: 2 })
  for peer in ["ann", "bob"] { _ = rumors.hear(peer, news("a", 1), start) }
  expect rumors.next_deadline() is none and rumors.pack_overdue(["cat"], start + 1h) is none
}

test "a call that comes very late sends an item once, and doesn't catch up" {
  var rumors = new_rumors()
  late = each(start + 1000h, MonotonicTime.distant_future())
  _ = rumors.queue(news("a", 1), start)
  _ = rumors.hear("ann", news("b", 1), start)
  expect rumors.pack_overdue(["ann"], late)?.news == [news("a", 1)]
  expect rumors.pack_overdue(["ann"], late) is none
}

// No call shows an item's timer or its regulars, which tests/model.tests compares with the model's.
pub fn peek_item(rumors: Rumors<Int, Int>, subject: Int) -> read Item<Int> {
  rumors.backlog.items[subject]
}
