import random

const origin = MonotonicTime.distant_past()

test "deadlines are spread over the second half of the wait" {
  var rng = random.new(1)
  delays = List.filled_by(200, _ => Timer.start(8us, origin, edit rng).deadline - origin)
  expect Set.of(delays) == Set.of([4us, 5us, 6us, 7us, 8us])
}

test "deadlines are spread evenly over the second half of a long wait too" {
  wait = each(1s, 30s, 24h)
  var rng = random.new(1), counts = [0; 10]
  for _ in 0..10_000 {
    early = origin + wait - Timer.start(wait, origin, edit rng).deadline
    counts[early.micros() * 10 / (wait.micros() / 2 + 1)] += 1
  }

  expect counts.all(count => 850 <= count <= 1150)
}

test "a timer never runs out at the time that it starts" {
  var rng = random.new(1)
  now = each(origin, MonotonicTime.distant_future())
  expect not Timer.start(each(1us, Duration.from_ms(Int.max_value())), now, edit rng)
    .has_run_out(now)
}
