// Member 7 says that member 3 is "up" at version 1, and that member 4 is "out" at version 258.
const sample: List<u8> = concat([
  [0, 7],
  [0, 12, 0, 3, 0, 0, 0, 0, 0, 0, 0, 1],
  "up",
  [0, 13, 0, 4, 0, 0, 0, 0, 0, 0, 1, 2],
  "out",
])

test "a packet is read, and its payloads are passed on as they came, the larger first" {
  var member = Member.new(1, [2, 7], Settings {}, 1)
  member.receive(sample, Clock.monotonic())
  expect member.statuses.get(3) == "up" and member.statuses.get(4) == "out"
  expect member.ping(2, Clock.monotonic()).bytes == concat([[0, 1], sample[16..], sample[2..16]])
}

test "a packet that's cut inside a payload fails, and that payload isn't believed" {
  var member = Member.new(1, [2, 7], Settings {}, 1)
  expect member.receive(sample[..each(17..sample.size)], Clock.monotonic()) fails _
  expect member.statuses.keys() == [3] and member.rumors.version(4) is none
}

test "a status that's too large to pass on is believed, and so is the rest of its packet" {
  var member = Member.new(1, [2, 7], Settings {}, 1)
  long_status = "z".repeat(512)

  // Between the sample's two payloads, member 3 has this status at version 2.
  large: List<u8> = concat([[2, 10, 0, 3, 0, 0, 0, 0, 0, 0, 0, 2], long_status])
  member.receive(concat([sample[..16], large, sample[16..]]), Clock.monotonic())
  expect member.statuses.get(3) == long_status and member.statuses.get(4) == "out"
  expect member.ping(2, Clock.monotonic()).bytes == concat([[0, 1], sample[16..]])
}
