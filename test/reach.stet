// Repeats the README's measure of how many members a rumor misses in the demo's group, both when it
// rides on pings and when only timers send it. The seeds are fixed, so the counts are too.

import rumors { Settings }
import ../demo/group { Group, member_count }

// Returns how many in 10,000 of the other members never hear what one announces.
fn miss_rate(settings: Settings, is_pinging: Bool, run_count: Int) -> F64 {
  var missed = 0
  for seed in 0..run_count {
    var group = Group.new(seed, MonotonicTime.distant_past(), settings)
    group.members[0].announce(1, "here", group.now)
    group.run_until_quiet(is_pinging)
    missed += member_count - group.count_informed(0, "here")
  }

  10_000.0 * F64(missed) / F64(run_count * (member_count - 1))
}

fn main() {
  for is_pinging in [true, false] {
    Console.print(if is_pinging { "With pings to ride on:" } else { "With no traffic:" })

    // Misses are so rare that fewer runs would leave this to luck.
    with_defaults = miss_rate(Settings {}, is_pinging, 10_000)
    Console.print("  The defaults miss {with_defaults.to_fixed(2)} in 10,000.")
    if with_defaults >= 1.0 {
      panic("the README says that they miss fewer than 1 in 10,000")
    }

    with_fewer = miss_rate(Settings { allowed_sends: 8, quiet_after: 4 }, is_pinging, 2_000)
    Console.print("  8 sends with a quiet_after of 4 miss {with_fewer.to_fixed(0)} in 10,000.")
    if not (45.0 <= with_fewer <= 75.0) { panic("the README says that they miss about 6 in 1,000") }
  }
}
