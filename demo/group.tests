test "when all announce twice at once, the newer news spreads in packets that fit, and dies out" {
  var group = Group.new(each(1..4), Clock.monotonic())
  traffic = each(Traffic.all)
  for (version, status) in [(u64(1), "here"), (u64(2), "gone for the day")] {
    for edit member in group.members { member.announce(version, status, group.now) }
    for _ in 0..30 { group.step(traffic) }
  }

  group.run_until_quiet(traffic)
  expect member.packet_limit - 28 < group.largest_packet <= member.packet_limit

  // Gossip can miss a member now and then, since it stops after a fixed number of sends.
  for subject in 0..member_count {
    expect group.count_informed(Id(subject), "gone for the day") >= member_count - 3
  }
}

test "three members in a busy ring don't keep a rumor from the others" {
  var group = Group.new(each(1..10), Clock.monotonic())
  group.members[0].announce(1, "here", group.now)

  // No timer runs out this soon, so it has only been round the ring.
  for _ in 0..9 { group.step(:busy_ring) }
  expect group.count_informed(0, "here") <= ring_size

  group.run_until_quiet(:busy_ring)
  expect group.count_informed(0, "here") == member_count
}

test "a status that changes every 400 ms reaches everyone, and pings spare most timer packets" {
  var group = Group.new(each(1..4), Clock.monotonic())
  traffic = each(Traffic.all)
  for version in 0..150 {
    group.members[0].announce(u64(version), "busy", group.now)
    for _ in 0..8 { group.step(traffic) }
  }

  expect group.count_informed(0, "busy") == member_count
  if traffic is :pings { expect group.timer_packets < 600 }
}
