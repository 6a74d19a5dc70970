// Repeats the README's measure of how many members a rumor misses in the demo's group, with each
// kind of traffic. The seeds are fixed, so the counts are too.

import parallel
import rumors { Settings }
import ../demo/group { Group, Traffic, member_count }

// Returns how many in 10,000 of the other members never hear a rumor, when this many members each
// announce one at once.
pub fn miss_rate(
  settings: Settings,
  traffic: Traffic,
  run_count: Size,
  rumor_count: Size = 1,
) -> F64 {
  misses = parallel.filled_by(run_count, seed => {
    var group = Group.new(seed, MonotonicTime.distant_past(), settings)
    for id in 0..rumor_count { group.members[id].announce(1, "here", group.now) }
    group.run_until_quiet(traffic)
    List.filled_by(rumor_count, id => member_count - group.count_informed(u16(id), "here")).sum()
  })

  10_000.0 * F64(misses.sum()) / F64(run_count * rumor_count * (member_count - 1))
}

fn main() {
  for traffic in Traffic.all {
    Console.print("{traffic.title}:")

    // Misses are so rare that fewer runs would leave this to luck.
    with_defaults = miss_rate(Settings {}, traffic, 10_000)
    Console.print("  The defaults miss {with_defaults.to_fixed(2)} in 10,000.")
    if with_defaults >= 0.5 {
      panic("the README says that they miss fewer than 1 in 20,000")
    }

    with_fewer = miss_rate(Settings { allowed_sends: 8, quiet_after: 4 }, traffic, 2_000)
    Console.print("  8 sends with a quiet_after of 4 miss {with_fewer.to_fixed(0)} in 10,000.")
    if not (40.0 <= with_fewer <= 60.0) { panic("the README says that they miss about 5 in 1,000") }
  }
}
