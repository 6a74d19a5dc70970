// Spreads news through a simulated group: first while the members ping each other, then while they
// don't, so that only the timers can spread it, and then from inside a busy ring.

import ./group { Group, Traffic, member_count }

fn main() {
  for traffic in Traffic.all {
    began = Clock.monotonic()
    var group = Group.new(1, began)
    group.members[0].announce(1, "out to lunch", began)
    group.run_until_quiet(traffic)
    Console.print("{traffic.title}:")
    Console.print("  {group.count_informed(0, "out to lunch")} of {member_count} members heard.")
    Console.print("  Timers sent {group.timer_packets} packets.")
    Console.print("  All were quiet after {group.now - began}.")
  }
}
