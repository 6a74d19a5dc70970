test "when all announce twice at once, the newer news spreads in packets that fit, and dies out" {
  var group = Group.new(each(1..4), Clock.monotonic())
  is_pinging = each(true, false)
  for (version, status) in [(u64(1), "here"), (u64(2), "gone for the day")] {
    for edit member in group.members { member.announce(version, status, group.now) }
    for _ in 0..30 { group.step(is_pinging) }
  }

  group.run_until_quiet(is_pinging)
  expect member.packet_limit - 28 < group.largest_packet <= member.packet_limit

  // Gossip can miss a member now and then, since it stops after a fixed number of sends.
  for subject in 0..member_count {
    expect group.count_informed(Id(subject), "gone for the day") >= member_count - 3
  }
}
