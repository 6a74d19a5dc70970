// Changes the room in a timer's packet while running, as a user would.

import rumors { Packet, RoomTooSmall, Rumors, Settings, TooLarge }
import ./helpers { deadline, door, lamp, new_rumors, news, start }

// Queues items of 100 bytes, whose subjects are "0", "1" and so on.
fn queue_items(edit rumors: Rumors<Text, Text>, item_count: Size) {
  for subject in 0..item_count { _ = rumors.queue(news("{subject}", 1, size: 100), start) }
}

// Returns how many items are in each packet that the timers give.
fn packet_sizes(edit rumors: Rumors<Text, Text>, now: MonotonicTime) -> List<Int> {
  var sizes = List<Int>()
  while rumors.pack_overdue(now: now) is some(packet) { sizes.push(packet.news.size) }
  sizes
}

test "the timers fill their packets by a smaller room" {
  var rumors = new_rumors(members: ["ann"])
  queue_items(edit rumors, 10)
  expect rumors.timer_room() == 1200
  rumors.set_timer_room(300)
  expect rumors.timer_room() == 300
  expect packet_sizes(edit rumors, start + 1s) == [3, 3, 3, 3]
  expect List.filled_by(10, subject => rumors.sends_left("{subject}")).sum() == 108
}

test "the timers fill their packets by a larger room" {
  var rumors = new_rumors(members: ["ann"])
  queue_items(edit rumors, 20)
  rumors.set_timer_room(each(2000, Int.max_value()))
  expect packet_sizes(edit rumors, start + 1s) == [20]
}

test "news that was too large can be queued again in a larger room" {
  var rumors = new_rumors(members: ["ann"])
  large = door(1, size: 1300)
  expect rumors.queue(large, start) fails TooLarge { size: 1300, timer_room: 1200 }
  rumors.set_timer_room(1300)
  expect rumors.waiting_count() == 0
  expect rumors.queue(large, start) == :newer and rumors.sends_left("door") == 12
  expect rumors.queue(lamp(1, size: 1301), start) fails TooLarge { size: 1301, timer_room: 1300 }
}

test "heard news that was too large is a repeat in a larger room" {
  var rumors = new_rumors(members: ["ann"])
  (refused, next) = (lamp(7, size: 1300), lamp(8, size: 1300))
  expect rumors.hear("bob", refused, start) fails TooLarge { size: 1300, timer_room: 1200 }
  rumors.set_timer_room(1500)
  expect rumors.hear("bob", refused, start) == :same and rumors.waiting_count() == 0
  expect rumors.hear("bob", next, start) == :newer
  expect rumors.pack_overdue(now: start + 1s)
    == Packet<Text, Text> { recipient: "ann", news: [next] }
}

test "queued and heard news are judged by the new room, with their overhead" {
  var rumors = new_rumors(Settings { item_overhead: 2 }, members: ["ann"])
  rumors.set_timer_room(100)
  expect rumors.queue(door(1, size: 99), start) fails TooLarge { size: 101, timer_room: 100 }
  expect rumors.queue(door(1, size: 98), start) == :newer
  expect rumors.hear("bob", lamp(1, size: 99), start) fails TooLarge { size: 101, timer_room: 100 }

  expect rumors.hear("bob", lamp(2, size: 98), start) == :newer
}

test "a change of room moves no timer, and a ride still uses its own room" {
  var rumors = new_rumors(members: ["ann"])
  queue_items(edit rumors, 10)
  due = deadline(rumors)
  rumors.set_timer_room(300)
  expect deadline(rumors) == due
  expect rumors.pack("ann", 1000, start).size == 10
}

test "a negative room is refused, but the same room and no room are not" {
  var rumors = new_rumors(members: ["ann"])
  expect rumors.set_timer_room(each(-1, Int.min_value())) fails RoomTooSmall { least_room: 0, .. }
  expect rumors.timer_room() == 1200
  rumors.set_timer_room(1200)
  rumors.set_timer_room(0)
  expect rumors.queue(door(1, size: 1), start) fails TooLarge { size: 1, timer_room: 0 }
  expect rumors.queue(door(1, size: 0), start) == :newer
  expect packet_sizes(edit rumors, start + 1s) == [1]
}

test "a room that a waiting item wouldn't fit is refused, with the least that would do" {
  var rumors = new_rumors(Settings { item_overhead: 2 }, members: ["ann"])
  queue_items(edit rumors, 2)
  _ = rumors.queue(door(1, size: 500), start)
  _ = rumors.queue(lamp(1, size: 400), start)
  due = deadline(rumors)
  expect rumors.set_timer_room(each(-1, 0, 300, 501)) fails RoomTooSmall { least_room: 502, .. }
  expect rumors.timer_room() == 1200 and deadline(rumors) == due
  expect rumors.waiting_count() == 4 and rumors.sends_left("door") == 12

  rumors.set_timer_room(502)
  var sends = 0
  while rumors.next_deadline() is some(now) { sends += packet_sizes(edit rumors, now).sum() }
  expect sends == 4 * 12
}

test "an item that every member has is still in the way of a smaller room" {
  var rumors = new_rumors(members: ["ann"])
  _ = rumors.hear("ann", door(1, size: 500), start)
  expect rumors.set_timer_room(300) fails RoomTooSmall { room: 300, least_room: 500 }
  rumors.forget_peer("ann")
  expect packet_sizes(edit rumors, start + 1s) == [1]
}

type Departure = sent | replaced | suppressed | forgotten

test "a smaller room is taken once the item in its way has gone" {
  var rumors = new_rumors(Settings { allowed_sends: 1, quiet_after: 1 }, members: ["ann"])
  large = door(1, size: 500)
  _ = rumors.queue(large, start)
  expect rumors.set_timer_room(300) fails RoomTooSmall { .. }
  match each(Departure.all) {
    :sent => _ = rumors.pack("ann", 500, start)
    :replaced => _ = rumors.queue(door(2, size: 100), start)
    :suppressed => _ = rumors.hear("bob", large, start)
    :forgotten => rumors.forget("door")
  }

  rumors.set_timer_room(300)
  expect rumors.timer_room() == 300
}

test "a refused room says what would do" {
  refusal = RoomTooSmall { room: 300, least_room: 502 }
  expect "{refusal}" == "timer_room can't be 300, since it has to be at least 502"
}
