// Changes the room in a timer's packet while running, as a user would.

import rumors { News, Packet, RoomTooSmall, Rumors, Settings, TooLarge }

const start = MonotonicTime.distant_past()

fn news(subject: Str, version: u64, size: Size = 100) -> News<Text> {
  News { subject, version, payload: List.filled(size, u8.wrap(version)) }
}

// Ann is the only member, and the subjects that are queued are "0", "1" and so on.
fn with_ann(queued: Size = 0, settings: Settings = Settings {}) -> Rumors<Text, Text> {
  var rumors = Rumors<Text, Text>.new(settings, 1)
  rumors.add_member("ann")
  for subject in 0..queued { _ = rumors.queue(news("{subject}", 1), start) }
  rumors
}

// Returns how many items are in each packet that the timers give.
fn packet_sizes(edit rumors: Rumors<Text, Text>, now: MonotonicTime) -> List<Int> {
  var sizes = List<Int>()
  while rumors.pack_overdue(now: now) is some(packet) { sizes.push(packet.news.size) }
  sizes
}

test "the timers fill their packets by a smaller room" {
  var rumors = with_ann(queued: 10)
  expect rumors.timer_room() == 1200
  rumors.set_timer_room(300)
  expect rumors.timer_room() == 300
  expect packet_sizes(edit rumors, start + 1s) == [3, 3, 3, 3]
  expect List.filled_by(10, subject => rumors.sends_left("{subject}")).sum() == 108
}

test "the timers fill their packets by a larger room" {
  var rumors = with_ann(queued: 20)
  rumors.set_timer_room(each(2000, Int.max_value()))
  expect packet_sizes(edit rumors, start + 1s) == [20]
}

test "news that was too large can be queued again in a larger room" {
  var rumors = with_ann()
  door = news("door", 1, 1300)
  expect rumors.queue(door, start) fails TooLarge { size: 1300, timer_room: 1200 }
  rumors.set_timer_room(1300)
  expect rumors.waiting_count() == 0
  expect rumors.queue(door, start) == :newer and rumors.sends_left("door") == 12
  expect rumors.queue(news("lamp", 1, 1301), start) fails TooLarge { size: 1301, timer_room: 1300 }
}

test "heard news that was too large is a repeat in a larger room" {
  var rumors = with_ann()
  (refused, next) = (news("lamp", 7, 1300), news("lamp", 8, 1300))
  expect rumors.hear("bob", refused, start) fails TooLarge { size: 1300, timer_room: 1200 }
  rumors.set_timer_room(1500)
  expect rumors.hear("bob", refused, start) == :same and rumors.waiting_count() == 0
  expect rumors.hear("bob", next, start) == :newer
  expect rumors.pack_overdue(now: start + 1s)
    == Packet<Text, Text> { recipient: "ann", news: [next] }
}

test "queued and heard news are judged by the new room, with their overhead" {
  var rumors = with_ann(settings: Settings { item_overhead: 2 })
  rumors.set_timer_room(100)
  expect rumors.queue(news("door", 1, 99), start) fails TooLarge { size: 101, timer_room: 100 }
  expect rumors.queue(news("door", 1, 98), start) == :newer
  expect rumors.hear("bob", news("lamp", 1, 99), start) fails TooLarge {
    size: 101,
    timer_room: 100,
  }

  expect rumors.hear("bob", news("lamp", 2, 98), start) == :newer
}

test "a change of room moves no timer, and a ride still uses its own room" {
  var rumors = with_ann(queued: 10)
  deadline = rumors.next_deadline()
  rumors.set_timer_room(300)
  expect rumors.next_deadline() == deadline
  expect rumors.pack("ann", 1000, start).size == 10
}

test "a negative room is refused, but the same room and no room are not" {
  var rumors = with_ann()
  expect rumors.set_timer_room(each(-1, Int.min_value())) fails RoomTooSmall { least_room: 0, .. }
  expect rumors.timer_room() == 1200
  rumors.set_timer_room(1200)
  rumors.set_timer_room(0)
  expect rumors.queue(news("door", 1, 1), start) fails TooLarge { size: 1, timer_room: 0 }
  expect rumors.queue(news("door", 1, 0), start) == :newer
  expect packet_sizes(edit rumors, start + 1s) == [1]
}

test "a room that a waiting item wouldn't fit is refused, with the least that would do" {
  var rumors = with_ann(queued: 2, settings: Settings { item_overhead: 2 })
  _ = rumors.queue(news("door", 1, 500), start)
  _ = rumors.queue(news("lamp", 1, 400), start)
  deadline = rumors.next_deadline()
  expect rumors.set_timer_room(each(-1, 0, 300, 501)) fails RoomTooSmall { least_room: 502, .. }
  expect rumors.timer_room() == 1200 and rumors.next_deadline() == deadline
  expect rumors.waiting_count() == 4 and rumors.sends_left("door") == 12

  rumors.set_timer_room(502)
  var sends = 0
  while rumors.next_deadline() is some(now) { sends += packet_sizes(edit rumors, now).sum() }
  expect sends == 4 * 12
}

test "an item that every member has is still in the way of a smaller room" {
  var rumors = with_ann()
  _ = rumors.hear("ann", news("door", 1, 500), start)
  expect rumors.set_timer_room(300) fails RoomTooSmall { room: 300, least_room: 500 }
  rumors.forget_peer("ann")
  expect packet_sizes(edit rumors, start + 1s) == [1]
}

type Departure = sent | replaced | suppressed | forgotten

test "a smaller room is taken once the item in its way has gone" {
  var rumors = with_ann(settings: Settings { allowed_sends: 1, quiet_after: 1 })
  door = news("door", 1, 500)
  _ = rumors.queue(door, start)
  expect rumors.set_timer_room(300) fails RoomTooSmall { .. }
  match each(Departure.all) {
    :sent => _ = rumors.pack("ann", 500, start)
    :replaced => _ = rumors.queue(news("door", 2), start)
    :suppressed => _ = rumors.hear("bob", door, start)
    :forgotten => rumors.forget("door")
  }

  rumors.set_timer_room(300)
  expect rumors.timer_room() == 300
}

test "a refused room says what would do" {
  refusal = RoomTooSmall { room: 300, least_room: 502 }
  expect "{refusal}" == "timer_room can't be 300, since it has to be at least 502"
}
