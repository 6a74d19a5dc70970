// Tries the calls and rules that come with members, as a user would.

import rumors { Packet, SendsPerDoubling, Settings }
import ./helpers { deadline, door, lamp, new_rumors, start }

test "members are listed once each, in the order that they joined" {
  var rumors = new_rumors(members: ["ann", "bob", "cy", "ann", "dee"])
  expect rumors.members() == ["ann", "bob", "cy", "dee"]
  rumors.remove_member("ann")
  rumors.remove_member("eve")
  rumors.forget_peer("bob")
  expect rumors.members() == ["bob", "cy", "dee"]
  rumors.add_member("ann")
  expect rumors.members() == ["bob", "cy", "dee", "ann"]
}

test "only members are sent news, until the last is removed" {
  var rumors = new_rumors(members: ["ann"])
  _ = rumors.queue(door(1), start)
  due = deadline(rumors)
  expect rumors.pack("eve", 100, start) == []
  rumors.remove_member("ann")
  expect rumors.sends_left("door") == 12 and deadline(rumors) == due
  expect rumors.pack("eve", 100, start) == [door(1)]
}

test "peers that aren't members still suppress an item" {
  var rumors = new_rumors(Settings { quiet_after: 2 }, members: ["ann"])
  for peer in ["dee", "eve"] { _ = rumors.hear(peer, lamp(7), start) }
  expect rumors.waiting_count() == 0
}

test "a removed member still helps to suppress what it said, but only once" {
  var rumors = new_rumors(Settings { quiet_after: 2 }, members: ["ann", "bob", "cy"])
  _ = rumors.hear("ann", door(1), start)
  rumors.remove_member("ann")
  var rejoined = copy rumors

  _ = rumors.hear("bob", door(1), start)
  expect rumors.waiting_count() == 0

  rejoined.add_member("ann")
  expect rejoined.hear("ann", door(1), start) == :same and rejoined.sends_left("door") == 12
}

test "removing a member forgets what it has, even ahead of us" {
  var rumors = new_rumors(members: ["ann"])
  _ = rumors.hear("ann", lamp(7), start)
  rumors.acknowledge("ann", "door", 1)
  rumors.remove_member("ann")
  rumors.add_member("ann")
  _ = rumors.queue(door(1), start)
  expect rumors.pack("ann", 100, start) == [door(1), lamp(7)]
}

test "a peer that joins keeps what it has, and an overdue item that every member has retires" {
  var rumors = new_rumors(members: ["ann"])
  expect rumors.hear("dee", lamp(7), start) == :newer
  expect rumors.pack("eve", 100, start) == [] and rumors.sends_left("lamp") == 12

  rumors.acknowledge("ann", "lamp", 7)
  rumors.remove_member("dee")
  rumors.add_member("dee")
  expect rumors.untold("lamp") == [] and rumors.pack("dee", 100, start) == []
  expect rumors.pack_overdue(now: start + 1s) is none and rumors.waiting_count() == 0
}

test "with the last member gone, timers back off, and one peer can take every send" {
  var rumors = new_rumors(members: ["ann", "bob"], seed: each(0..20))
  _ = rumors.queue(door(1), start)
  expect rumors.pack("ann", 100, start) == [door(1)]

  for member in ["ann", "bob"] { rumors.remove_member(member) }
  expect rumors.pack_overdue(now: start + 2s) is none and rumors.sends_left("door") == 11
  expect 4s <= deadline(rumors) - start <= 6s

  for _ in 0..11 { expect rumors.pack("ann", 100, start + 2s) == [door(1)] }
  expect rumors.waiting_count() == 0
}

test "members take the place of a timer's list, until the last is removed" {
  var rumors = new_rumors(members: ["ann"])
  _ = rumors.hear("dee", lamp(7), start)
  expect rumors.pack_overdue(["dee"], start + 1s)?.recipient == "ann"
  rumors.remove_member("ann")
  expect rumors.pack_overdue(["dee", "eve"], start + 3s)?.recipient == "eve"
}

test "a busy member waits for the others to be told" {
  var rumors = new_rumors(members: ["ann", "bob", "cy", "ann"])
  expect rumors.members() == ["ann", "bob", "cy"]
  _ = rumors.queue(door(1), start)
  expect rumors.pack("ann", 100, start) == [door(1)]
  for _ in 0..11 { expect rumors.pack("ann", 100, start) == [] }
  expect rumors.sends_left("door") == 11 and rumors.untold("door") == ["bob", "cy"]

  expect rumors.pack("bob", 100, start) == [door(1)]
  expect rumors.pack("ann", 100, start) == []
  expect rumors.pack("cy", 100, start) == [door(1)]
  expect rumors.pack("ann", 100, start) == [door(1)]
  expect rumors.sends_left("door") == 8
}

test "a held-back item takes no room and keeps its timer, even if its member is added again" {
  var rumors = new_rumors(members: ["ann", "bob"])
  _ = rumors.queue(door(1), start)
  _ = rumors.pack("ann", 100, start)
  due = deadline(rumors)
  rumors.add_member("ann")

  // From the second packet on, door would go before lamp.
  _ = rumors.hear("bob", lamp(7), start + 1h)
  for _ in 0..3 { expect rumors.pack("ann", 10, start + 1h) == [lamp(7)] }
  expect rumors.sends_left("door") == 11 and deadline(rumors) == due
}

test "a member that joins or is forgotten catches up, and one that's removed holds nobody back" {
  var rumors = new_rumors(members: ["ann", "bob"])
  _ = rumors.queue(door(1), start)
  for member in ["ann", "bob", "ann", "bob"] { expect rumors.pack(member, 100, start) == [door(1)] }

  rumors.add_member("cy")
  expect rumors.pack("ann", 100, start) == []
  for member in ["cy", "cy", "ann"] { expect rumors.pack(member, 100, start) == [door(1)] }
  expect rumors.sends_left("door") == 5

  rumors.forget_peer("bob")
  expect rumors.members() == ["ann", "bob", "cy"] and rumors.untold("door") == ["bob"]
  expect rumors.pack("cy", 100, start) == []

  rumors.remove_member("bob")
  for peer in ["ann", "bob"] { expect rumors.pack(peer, 100, start) == [] }
  expect rumors.pack("cy", 100, start) == [door(1)] and rumors.sends_left("door") == 4

  rumors.add_member("bob")
  expect rumors.members() == ["ann", "cy", "bob"]
}

test "what a peer was sent before it joined isn't in its count" {
  var rumors = new_rumors()
  _ = rumors.queue(door(1), start)
  expect rumors.pack("ann", 100, start) == [door(1)]
  for member in ["ann", "bob"] { rumors.add_member(member) }
  expect rumors.pack("ann", 100, start) == [door(1)]
}

test "the timers go round the members, whatever list they're given" {
  var rumors = new_rumors(members: ["ann", "bob", "cy"], seed: each(0..10)), told = List<Text>()
  list = each("no list", "empty", "dee")
  _ = rumors.queue(door(1), start)
  while rumors.next_deadline() is some(now) {
    packet = match list {
      "no list" => rumors.pack_overdue(now: now)
      "empty" => rumors.pack_overdue([], now)
      else => rumors.pack_overdue(["dee"], now)
    }

    told.push(packet?.recipient else panic("a timer has run out"))
  }

  expect told.size == 12 and rumors.waiting_count() == 0
  for round in told.chunks(3) { expect round.sorted() == ["ann", "bob", "cy"] }
}

test "a timer's riders take turns, and a member that has an item holds nobody back" {
  var rumors = new_rumors(members: ["ann", "bob"], seed: each(0..20))
  _ = rumors.queue(door(1), start)
  expect rumors.pack("ann", 100, start) == [door(1)]
  _ = rumors.hear("bob", lamp(7), start)
  now = deadline(rumors)
  expect rumors.pack_overdue(now: now) == Packet<Text, Text> { recipient: "ann", news: [lamp(7)] }

  rumors.acknowledge("bob", "door", 1)
  _ = rumors.queue(lamp(8), now)
  expect rumors.pack("ann", 100, now) == [lamp(8), door(1)]
  expect rumors.pack("ann", 100, now) == [door(1)]
  expect rumors.sends_left("lamp") == 11 and rumors.sends_left("door") == 9
}

test "a timer picks evenly from the members that may lack its item and have the lowest count" {
  var picks = Map<Text, Int>()
  for seed in 0..3000 {
    var rumors = new_rumors(members: ["ann", "bob", "cy", "dee", "eve"], seed: seed)
    _ = rumors.hear("bob", door(1), start)
    _ = rumors.pack("cy", 100, start)
    picks.increment(rumors.pack_overdue(now: start + 2s)?.recipient else "nobody")
  }

  expect picks.keys().sorted() == ["ann", "dee", "eve"]
  expect picks.all((_, count) => 900 <= count <= 1100)
}

test "newer news leaves every member untold again, and nobody is untold while nothing waits" {
  var rumors = new_rumors(Settings { allowed_sends: 2 }, members: ["cy", "ann", "bob"])
  expect rumors.untold("door") == []
  _ = rumors.queue(door(1), start)
  _ = rumors.pack("ann", 100, start)
  expect rumors.untold("door") == ["cy", "bob"]
  _ = rumors.queue(door(2), start)
  expect rumors.untold("door") == ["cy", "ann", "bob"]
  for member in ["ann", "bob"] { _ = rumors.pack(member, 100, start) }
  expect rumors.untold("door") == []
}

test "sends per doubling is from 1 to 100" {
  expect [-1, 0, 1, 100, 101].filter(n => SendsPerDoubling.of(n) is not none) == [1, 100]
}

test "the sends follow the binary digits in the number of members" {
  (size, sends) = each((0, 12), (1, 2), (3, 4), (4, 6), (49, 12), (1000, 20))
  var rumors =
    new_rumors(Settings { sends_per_doubling: 2 }, members: List.filled_by(size, n => "{n}"))
  _ = rumors.queue(door(1), start)
  _ = rumors.hear("dee", lamp(7), start)
  expect rumors.sends_left("door") == sends and rumors.sends_left("lamp") == sends
}

test "an item's sends are fixed when it arrives, and its own allowance wins" {
  var rumors = new_rumors(Settings { sends_per_doubling: 2 }, members: ["ann"])
  _ = rumors.queue(door(1), start)
  for n in 0..48 { rumors.add_member("{n}") }
  expect rumors.sends_left("door") == 2
  _ = rumors.queue(door(2), start)
  expect rumors.sends_left("door") == 12

  _ = rumors.queue(door(3), start, allowed_sends: 5)
  _ = rumors.hear("ann", lamp(7), start, allowed_sends: 5)
  expect rumors.sends_left("door") == 5 and rumors.sends_left("lamp") == 5
}
