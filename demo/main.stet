// Spreads news through a simulated group: first while the members ping each other, and then while
// they don't, so that only the timers can spread it.

import ./group { Group, member_count }

fn main() {
  for is_pinging in [true, false] {
    began = Clock.monotonic()
    var group = Group.new(1, began)
    group.members[0].announce(1, "out to lunch", began)
    group.run_until_quiet(is_pinging)
    Console.print(if is_pinging { "With pings to ride on:" } else { "With no traffic:" })
    Console.print("  {group.count_informed(0, "out to lunch")} of {member_count} members heard.")
    Console.print("  Timers sent {group.timer_packets} packets.")
    Console.print("  All were quiet after {group.now - began}.")
  }
}
