// How long an item waits for a ride before it gets a packet of its own.

import random { Rng }

pub type Wait = Duration where it > 0s

pub type Timer { pub readonly wait: Wait, pub readonly deadline: MonotonicTime }

// The deadline falls at random in the second half of the wait. Peers that heard the same news at
// once then speak one after another, and the first can suppress the rest.
pub fn Timer.start(wait: Wait, now: MonotonicTime, edit rng: Rng) -> Timer {
  claim result.wait == wait and result.runs_from(now)
  claim not result.has_run_out(now)

  early = rng.below(wait.micros() / 2 + 1) * 1us
  Timer { wait, deadline: now + (wait - early) }
}

// Starts again from now, with twice the wait.
pub fn Timer.back_off(edit self, longest_wait: Wait, now: MonotonicTime, edit rng: Rng) {
  claim @is_backed_off(old self, longest_wait, now)
  claim not @has_run_out(now)

  self = Timer.start(min(@wait * 2, longest_wait), now, edit rng)
}

// Makes it run out by this time, even one that's past. The wait stays as it is.
pub fn Timer.hurry(edit self, latest: MonotonicTime) { @deadline = min(@deadline, latest) }

// Times stop at the distant future, so a timer that ran out there would do so again without end.
pub fn Timer.has_run_out(self, now: MonotonicTime) -> Bool {
  claim result == (@deadline <= now and @deadline != MonotonicTime.distant_future())

  @deadline <= now and @deadline < MonotonicTime.distant_future()
}

// It runs out in the second half of a wait that begins now.
pub spec fn Timer.runs_from(self, now: MonotonicTime) -> Bool {
  now + @wait / 2 <= @deadline <= now + @wait
}

// The same, unless the latest time comes first.
pub spec fn Timer.runs_from_until(self, now: MonotonicTime, latest: MonotonicTime) -> Bool {
  min(now + @wait / 2, latest) <= @deadline <= min(now + @wait, latest)
}

// It has started again from now, with twice the wait that it had, up to the longest.
pub spec fn Timer.is_backed_off(self, was: Timer, longest_wait: Wait, now: MonotonicTime) -> Bool {
  @wait.micros() == min(2 * was.wait.micros(), longest_wait.micros()) and @runs_from(now)
}
