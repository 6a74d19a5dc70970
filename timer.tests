import random

const origin = MonotonicTime.distant_past()

test "deadlines are spread over the second half of the wait" {
  var rng = random.new(1)
  delays = List.filled_by(200, _ => Timer.start(8us, origin, edit rng).deadline - origin)
  expect Set.of(delays) == Set.of([4us, 5us, 6us, 7us, 8us])
}

test "a timer never runs out at the time that it starts" {
  var rng = random.new(1)
  now = each(origin, MonotonicTime.distant_future())
  expect not Timer.start(each(1us, Duration.from_ms(Int.max_value())), now, edit rng)
    .has_run_out(now)
}
