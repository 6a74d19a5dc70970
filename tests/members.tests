// Tries the calls and rules that come with members, as a user would.

import rumors { News, Packet, Rumors, Settings }

const start = MonotonicTime.distant_past()

fn news(subject: Str, version: u64) -> News<Text> {
  News { subject, version, payload: List.filled(10, u8.wrap(version)) }
}

const door = news("door", 1)
const lamp = news("lamp", 7)

fn with_members(
  members: [Text],
  settings: Settings = Settings {},
  seed: Int = 1,
) -> Rumors<Text, Text> {
  var rumors = Rumors<Text, Text>.new(settings, seed)
  for member in members { rumors.add_member(member) }
  rumors
}

test "members are listed once each, in the order that they joined" {
  var rumors = with_members(["ann", "bob", "cy", "ann", "dee"])
  expect rumors.members() == ["ann", "bob", "cy", "dee"]
  rumors.remove_member("ann")
  rumors.remove_member("eve")
  rumors.forget_peer("bob")
  expect rumors.members() == ["bob", "cy", "dee"]
  rumors.add_member("ann")
  expect rumors.members() == ["bob", "cy", "dee", "ann"]
}

test "only members are sent news, until the last is removed" {
  var rumors = with_members(["ann"])
  _ = rumors.queue(door, start)
  deadline = rumors.next_deadline()
  expect rumors.pack("eve", 100, start) == []
  rumors.remove_member("ann")
  expect rumors.sends_left("door") == 12 and rumors.next_deadline() == deadline
  expect rumors.pack("eve", 100, start) == [door]
}

test "peers that aren't members still suppress an item" {
  var rumors = with_members(["ann"], Settings { quiet_after: 2 })
  for peer in ["dee", "eve"] { _ = rumors.hear(peer, lamp, start) }
  expect rumors.waiting_count() == 0
}

test "removing a member forgets what it has, even ahead of us" {
  var rumors = with_members(["ann"])
  _ = rumors.hear("ann", lamp, start)
  rumors.acknowledge("ann", "door", 1)
  rumors.remove_member("ann")
  rumors.add_member("ann")
  _ = rumors.queue(door, start)
  expect rumors.pack("ann", 100, start) == [door, lamp]
}

test "a peer that joins keeps what it has, and an overdue item that every member has retires" {
  var rumors = with_members(["ann"])
  expect rumors.hear("dee", lamp, start) == :newer
  expect rumors.pack("eve", 100, start) == [] and rumors.sends_left("lamp") == 12

  rumors.acknowledge("ann", "lamp", 7)
  rumors.remove_member("dee")
  rumors.add_member("dee")
  expect rumors.pack("dee", 100, start) == []
  expect rumors.pack_overdue(now: start + 1s) is none and rumors.waiting_count() == 0
}

test "with the last member gone, timers back off, and one peer can take every send" {
  var rumors = with_members(["ann", "bob"], seed: each(0..20))
  _ = rumors.queue(door, start)
  expect rumors.pack("ann", 100, start) == [door]

  for member in ["ann", "bob"] { rumors.remove_member(member) }
  expect rumors.pack_overdue(now: start + 2s) is none and rumors.sends_left("door") == 11
  expect rumors.next_deadline() is some(deadline) and start + 4s <= deadline <= start + 6s

  for _ in 0..11 { expect rumors.pack("ann", 100, start + 2s) == [door] }
  expect rumors.waiting_count() == 0
}

test "members take the place of a timer's list, until the last is removed" {
  var rumors = with_members(["ann"])
  _ = rumors.hear("dee", lamp, start)
  expect rumors.pack_overdue(["dee"], start + 1s)?.recipient == "ann"
  rumors.remove_member("ann")
  expect rumors.pack_overdue(["dee", "eve"], start + 3s)?.recipient == "eve"
}
