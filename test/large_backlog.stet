// Times each kind of call on a large backlog, and checks that no send is lost or added.

import random
import rumors { News, Rumors, Settings }

const item_count = 100_000
const settings = Settings { allowed_sends: 4 }
const start = MonotonicTime.distant_past()

fn timed(label: Str, work: fn()) {
  began = Clock.monotonic()
  work()
  Console.print("{label}: {(Clock.monotonic() - began).ms()} ms")
}

// The sizes vary, so most packets end with a gap that few items fit, or none.
fn fill(edit rumors: Rumors<Int, Int>, version: u64) {
  var rng = random.new(version)
  for subject in 0..item_count {
    news = News { subject, version, payload: List.filled(rng.between(20, 200), u8(0)) }
    _ = rumors.hear(0, news, start) catch e { panic("{e}") }
  }
}

fn count_sends(edit sends: [Int], packet: [News<Int>]) {
  if packet.sum(news => news.payload.size) > settings.timer_room { panic("a packet is too large") }
  for news in packet { sends[news.subject] += 1 }
}

fn main() {
  var rumors = Rumors<Int, Int>.new(settings, 1), sends = List.filled(item_count, 0)
  timed("hear {item_count} items", () => fill(edit rumors, 1))
  timed("replace them", () => fill(edit rumors, 2))
  timed("pack 100 times for a peer that has them all", () => {
    for _ in 0..100 {
      count_sends(edit sends, rumors.pack(0, settings.timer_room, start))
    }
  })

  timed("send each {settings.allowed_sends} times on rides", () => {
    while rumors.waiting_count() > 0 {
      count_sends(edit sends, rumors.pack(1, settings.timer_room, start))
    }
  })

  fill(edit rumors, 3)
  peers = List.filled_by(100, peer => peer)
  timed("send each {settings.allowed_sends} times by timers", () => {
    while rumors.next_deadline() is some(now) {
      if rumors.pack_overdue(peers, now) is some(packet) { count_sends(edit sends, packet.news) }
    }
  })

  if sends.any(count => count != 2 * settings.allowed_sends) { panic("a count is wrong") }
  Console.print("Every item was sent exactly as often as allowed.")
}
