// Repeats the README's measure of how many members are missed when all of the demo's group announce
// at once. It takes about a minute, so the tests don't run it.

import rumors { Settings }
import ../demo/group { Traffic, member_count }
import ../test/reach { miss_rate }

fn main() {
  for traffic in Traffic.all {
    rate = miss_rate(Settings {}, traffic, 2_000, rumor_count: member_count)
    Console.print("{traffic.title}, the defaults miss {rate.to_fixed(2)} in 10,000.")
    if rate >= 10_000.0 / 15_000.0 {
      panic("the README says that they miss fewer than 1 in 15,000")
    }
  }
}
