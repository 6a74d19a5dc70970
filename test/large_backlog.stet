// Times each kind of call on a large backlog. It fails if a send is lost or added, or if an item
// costs far more there than in a small backlog.

import random
import rumors { News, Rumors, Settings }

const small_count = 100
const large_count = 100_000
const member_count = 10_000

// A call that visited every item would be up to 1,000 times slower in the large backlog. Missing
// the cache makes it a few times slower, and the rest allows for a busy machine.
const max_slowdown = 100

// These do visit every item, so they're only timed.
const all_known = "pack 100 times for a peer that has them all"
const all_held_back = "pack 100 times for a member that they're all held back from"
const shrinking = "make the timers' room smaller 100 times"

const settings = Settings { allowed_sends: 4 }
const start = MonotonicTime.distant_past()

type Times = Map<Text, Duration>

fn timed(work: fn()) -> Duration {
  began = Clock.monotonic()
  work()
  Clock.monotonic() - began
}

// The sizes vary, so most packets end with a gap that few items fit, or none.
fn fill(edit rumors: Rumors<Int, Int>, item_count: Size, version: u64) {
  var rng = random.new(version)
  for subject in 0..item_count {
    news = News { subject, version, payload: List.filled(rng.between(20, 200), u8(0)) }
    _ = rumors.hear(0, news, start) catch e { panic("{e}") }
  }
}

fn count_sends(edit sends: [Int], packet: [News<Int>]) {
  if packet.sum(news => news.payload.size) > settings.timer_room { panic("a packet is too large") }
  for news in packet { sends[news.subject] += 1 }
}

// A run takes a few seconds. This stops one that would take many minutes to fail.
fn check_patience(began: MonotonicTime) {
  if Clock.monotonic() - began > 2m { panic("it takes too long to send the items") }
}

fn time_calls(item_count: Size) -> Times {
  began = Clock.monotonic()
  var rumors = Rumors<Int, Int>.new(settings, 1), sends = List.filled(item_count, 0)
  var times: Times = Map()
  times["hear the items"] = timed(() => fill(edit rumors, item_count, 1))
  times["replace them"] = timed(() => fill(edit rumors, item_count, 2))
  rumors.set_timer_room(settings.timer_room + 100)
  times[shrinking] = timed(() => {
    for subject in 0..100 {
      // Without another call between them, the optimizer would visit the items just once.
      rumors.acknowledge(0, subject, 2)
      rumors.set_timer_room(rumors.timer_room() - 1) catch e { panic("{e}") }
    }
  })

  times[all_known] = timed(() => {
    for _ in 0..100 {
      count_sends(edit sends, rumors.pack(0, settings.timer_room, start))
    }
  })

  times["send each {settings.allowed_sends} times on rides"] = timed(() => {
    while rumors.waiting_count() > 0 {
      count_sends(edit sends, rumors.pack(1, settings.timer_room, start))
      check_patience(began)
    }
  })

  fill(edit rumors, item_count, 3)
  peers = List.filled_by(100, peer => peer)
  times["send each {settings.allowed_sends} times by timers"] = timed(() => {
    while rumors.next_deadline() is some(now) {
      if rumors.pack_overdue(peers, now) is some(packet) { count_sends(edit sends, packet.news) }
      check_patience(began)
    }
  })

  // Member 1 has the first send of each item, and then has to wait for the others.
  fill(edit rumors, item_count, 4)
  for member in 0..member_count { rumors.add_member(member) }
  for news in rumors.pack(1, Int.max_value(), start) { sends[news.subject] += 1 }
  times[all_held_back] = timed(() => {
    for _ in 0..100 {
      count_sends(edit sends, rumors.pack(1, settings.timer_room, start))
    }
  })

  times["send each {settings.allowed_sends - 1} times to members in turn"] = timed(() => {
    var member = 2
    while rumors.waiting_count() > 0 {
      count_sends(edit sends, rumors.pack(member % member_count, settings.timer_room, start))
      member += 1
      check_patience(began)
    }
  })

  if sends.any(count => count != 3 * settings.allowed_sends) { panic("a count is wrong") }
  times
}

fn main() {
  small_times = time_calls(small_count)
  Console.print("With {large_count} items:")
  for label, time in time_calls(large_count) {
    slowdown =
      time.float_seconds() / small_times[label].float_seconds() / F64(large_count / small_count)
    Console.print("  {label}: {time.ms()} ms, or {slowdown.to_fixed(1)} times as long for each")
    if not [shrinking, all_known, all_held_back].has(label) and slowdown > F64(max_slowdown) {
      panic("it takes too long to {label}")
    }
  }

  Console.print("Every item was sent exactly as often as allowed.")
}
