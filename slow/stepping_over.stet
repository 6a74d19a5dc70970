// Prints the README's times for stepping over items. It takes minutes, so the tests don't run it.
// Use `stet build`, since `stet run` doesn't optimize.

import random
import rumors { News, Rumors, Settings }

const start = MonotonicTime.distant_past()
const member_count = 50

fn news(subject: Int, size: Size = 100) -> News<Int> {
  News { subject, version: 1, payload: List.filled(size, u8(0)) }
}

fn with_members(count: Size) -> Rumors<Int, Int> {
  var rumors = Rumors<Int, Int>.new(Settings {}, 1)
  for member in 0..count { rumors.add_member(member) }
  rumors
}

// Times a packet to the first member. Each of 100,000 items is held back from it for the last, and
// has been acknowledged by this many of those in between.
fn time_held_back(acknowledged: Size) -> Duration {
  var rumors = with_members(member_count), rng = random.new(1)
  for subject in 0..100_000 {
    // Mixed sizes are the slower case, since the items are then visited out of their stored order.
    _ = rumors.queue(news(subject, rng.between(20, 200)), start)
    for member in 1..=acknowledged { rumors.acknowledge(member, subject, 1) }
  }

  _ = rumors.pack(0, Int.max_value(), start)
  began = Clock.monotonic()
  for _ in 0..100 {
    if not rumors.pack(0, 1200, start).is_empty() { panic("an item wasn't held back") }
  }

  (Clock.monotonic() - began) / 100
}

// Times following the deadlines, after items have been heard from two members in runs of this
// length.
fn time_deadlines(item_count: Size, run_length: Size) -> Duration {
  var rumors = with_members(2)
  for subject in 0..item_count {
    _ = rumors.hear(subject / run_length % 2, news(subject), start)
  }

  began = Clock.monotonic()
  while rumors.next_deadline() is some(now) { _ = rumors.pack_overdue(now: now) }
  Clock.monotonic() - began
}

fn main() {
  Console.print("A packet that steps over 100,000 held-back items:")
  for acknowledged in [0, 24, 48] {
    time = time_held_back(acknowledged)
    Console.print("  acknowledged by {acknowledged} of {member_count}: {time.ms()} ms")
  }

  Console.print("Following the deadlines:")
  for (item_count, run_length) in [(100_000, 1), (50_000, 25_000), (100_000, 50_000)] {
    time = time_deadlines(item_count, run_length)
    Console.print("  {item_count} items in runs of {run_length}: {time.ms()} ms")
  }
}
