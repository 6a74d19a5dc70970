// Tries a subject that keeps changing, as a user would.

import rumors { News, Packet, Rumors, Settings }

const start = MonotonicTime.distant_past()

fn door(version: Int) -> News<Text> {
  News { subject: "door", version: u64(version), payload: List.filled(10, u8.wrap(version)) }
}

fn with_members(members: [Text], seed: Int) -> Rumors<Text, Text> {
  var rumors = Rumors<Text, Text>.new(Settings {}, seed)
  for member in members { rumors.add_member(member) }
  rumors
}

// Returns the time from the start to the next deadline.
fn deadline(rumors: Rumors<Text, Text>) -> Duration {
  (rumors.next_deadline() else panic("nothing is waiting")) - start
}

// Returns the packets that the timers send up to a time, and when each went.
fn follow_deadlines(
  edit rumors: Rumors<Text, Text>,
  until: MonotonicTime,
) -> List<(MonotonicTime, Packet<Text, Text>)> {
  var sent = List<(MonotonicTime, Packet<Text, Text>)>()
  while rumors.next_deadline() is some(now) and now <= until {
    while rumors.pack_overdue(now: now) is some(packet) { sent.push((now, packet)) }
  }

  sent
}

test "newer news takes the earlier of the old deadline and its own, and starts its wait afresh" {
  var rumors = with_members(["ann"], each(0..20))
  _ = rumors.queue(door(1), start)
  first = deadline(rumors)
  _ = rumors.queue(door(2), start + 500ms)
  expect deadline(rumors) == first and rumors.sends_left("door") == 12

  expect rumors.pack_overdue(now: start + 1s)
    == Packet<Text, Text> { recipient: "ann", news: [door(2)] }
  expect 2s <= deadline(rumors) <= 3s

  _ = rumors.queue(door(3), start + 1s)
  expect 1.5s <= deadline(rumors) <= 2s
}

test "newer news takes a deadline that's already past" {
  var rumors = with_members(["ann"], each(0..20))
  _ = rumors.queue(door(1), start)
  first = deadline(rumors)
  _ = rumors.queue(door(2), start + 5s)
  expect deadline(rumors) == first
  expect rumors.pack_overdue(now: start + 5s)?.news == [door(2)]
}

test "a forgotten item passes on no deadline" {
  var rumors = with_members(["ann"], each(0..20))
  _ = rumors.queue(door(1), start)
  rumors.forget("door")
  _ = rumors.queue(door(2), start + 5s)
  expect 5.5s <= deadline(rumors) <= 6s
}

test "the deadline is exactly the earlier of the two" (seed: Int, gap: u8, has_ridden: Bool) {
  var rumors = with_members(["ann"], seed)
  _ = rumors.queue(door(1), start)
  if has_ridden { _ = rumors.pack("ann", 100, start) }
  first = deadline(rumors)

  // The copy draws the same random deadline, with no item to replace.
  var afresh = copy rumors
  afresh.forget("door")
  now = start + Int(gap) * 5ms
  _ = afresh.queue(door(2), now)
  _ = rumors.queue(door(2), now)
  expect deadline(rumors) == min(first, deadline(afresh))
}

test "a subject that changes every 400 ms keeps being sent, whether it's queued or heard" {
  is_heard = each(false, true)
  var rumors = with_members(["ann"], each(0..3)), due = start + 1s
  if is_heard { rumors.add_member("bob") }
  for version in 0..9000 {
    now = start + version * 400ms
    _ = if is_heard {
      rumors.hear("bob", door(version), now)
    } else {
      rumors.queue(door(version), now)
    }

    for (time, packet) in follow_deadlines(edit rumors, now + 400ms) {
      expect time <= due and packet.recipient == "ann" and packet.news == [door(version)]
      due = time + 1.4s
    }
  }

  expect due >= start + 1h
}
