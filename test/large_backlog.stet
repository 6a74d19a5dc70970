// Times each kind of call on a large backlog of its own. It fails if a send is lost or added, or if
// an item costs far more there than in a small backlog.

import random
import rumors { News, Rumors, Settings }

const small_count = 100
const large_count = 100_000
const member_count = 10_000

// A call that visited every item would be up to 1,000 times slower in the large backlog. Missing
// the cache makes it a few times slower, and the rest allows for a busy machine.
const max_slowdown = 100

// The calls that are allowed to visit every item are only timed, and not held to max_slowdown.
table Measurement | title: Str                                    | may_visit_all: Bool {
  hearing         | "hear the items"                              | false
  replacing       | "replace them"                                | false
  shrinking       | "make the timers' room smaller 100 times"     | true
  all_known       | "pack 100 times for a peer that has them all" | true
  rides           | "send each 4 times on rides"                  | false
  timers          | "send each 4 times by timers"                 | false
  all_held_back   | "pack 100 times when they're all held back"   | true
  turns           | "send each 3 times to members in turn"        | false
}

const settings = Settings { allowed_sends: 4 }
const start = MonotonicTime.distant_past()

// Every item is heard from the source, so that peer has them all. The busy one lacks them.
const source = 0
const busy_peer = 1

fn main() {
  Console.print("With {large_count} items:")
  for measurement in Measurement.all {
    small_time = measure(measurement, small_count)
    time = measure(measurement, large_count)
    slowdown = time.float_seconds() / small_time.float_seconds() / F64(large_count / small_count)
    title = measurement.title
    Console.print("  {title}: {time.ms()} ms, or {slowdown.to_fixed(1)} times as long for each")
    if not measurement.may_visit_all and slowdown > F64(max_slowdown) {
      panic("it takes too long to {title}")
    }
  }

  check_refilling()
  Console.print("Every item was sent exactly as often as allowed.")
}

fn measure(measurement: Measurement, item_count: Size) -> Duration {
  var run = Run.new(item_count)
  time = match measurement {
    :hearing => timed(() => run.hear_items())
    :replacing => run.time_replacing()
    :shrinking => run.time_shrinking()
    :all_known => run.time_all_known()
    :rides => run.time_rides()
    :timers => run.time_timers()
    :all_held_back => run.time_all_held_back()
    :turns => run.time_turns()
  }

  run.finish()
  time
}

// Newer news gets all of its sends in a backlog that has been emptied, too.
fn check_refilling() {
  var run = Run.new(large_count)
  for version in 1..=3 {
    run.hear_items(u64(version))
    run.finish()
  }
}

fn timed(work: fn()) -> Duration {
  began = Clock.monotonic()
  work()
  Clock.monotonic() - began
}

// One measurement's backlog, and how many packets have carried each of its items.
type Run { rumors: Rumors<Int, Int>, sends: List<Int>, began: MonotonicTime }

fn Run.new(item_count: Size) -> Run {
  Run {
    rumors: Rumors.new(settings, 1),
    sends: List.filled(item_count, 0),
    began: Clock.monotonic(),
  }
}

// Spends any sends that are left. Each item has then had exactly its allowance since it was heard.
fn Run.finish(edit self) {
  @send_to_each_in_turn()
  for edit sends in @sends {
    if sends != settings.allowed_sends { panic("a send was lost or added") }
    sends = 0
  }
}

fn Run.time_replacing(edit self) -> Duration {
  @hear_items()
  timed(() => @hear_items(version: 2))
}

fn Run.time_shrinking(edit self) -> Duration {
  @hear_items()
  @rumors.set_timer_room(settings.timer_room + 100)
  timed(() => {
    for subject in 0..100 {
      // Without another call between them, the optimizer would visit the items just once.
      @rumors.acknowledge(source, subject, 1)
      @rumors.set_timer_room(@rumors.timer_room() - 1) catch e { panic("{e}") }
    }
  })
}

fn Run.time_all_known(edit self) -> Duration {
  @hear_items()
  timed(() => {
    for _ in 0..100 { @ride_to(source) }
  })
}

fn Run.time_rides(edit self) -> Duration {
  @hear_items()
  timed(() => {
    while @rumors.waiting_count() > 0 { @ride_to(busy_peer) }
  })
}

fn Run.time_timers(edit self) -> Duration {
  @hear_items()
  peers = List.filled_by(100, peer => peer)
  timed(() => {
    while @rumors.next_deadline() is some(now) {
      if @rumors.pack_overdue(peers, now) is some(packet) { @record(packet.news) }
      @check_patience()
    }
  })
}

fn Run.time_all_held_back(edit self) -> Duration {
  @hear_items()
  @hold_back_from_busy_peer()
  timed(() => {
    for _ in 0..100 { @ride_to(busy_peer) }
  })
}

fn Run.time_turns(edit self) -> Duration {
  @hear_items()
  @hold_back_from_busy_peer()
  timed(() => @send_to_each_in_turn())
}

// The sizes vary, so most packets end with a gap that few items fit, or none.
fn Run.hear_items(edit self, version: u64 = 1) {
  var rng = random.new(version)
  for subject in 0..@sends.size {
    news = News { subject, version, payload: List.filled(rng.between(20, 200), u8(0)) }
    _ = @rumors.hear(source, news, start) catch e { panic("{e}") }
  }
}

// Adds the members. The busy one has the first send of each item, and then has to wait for the
// others.
fn Run.hold_back_from_busy_peer(edit self) {
  for member in 0..member_count { @rumors.add_member(member) }
  for news in @rumors.pack(busy_peer, Int.max_value(), start) { @sends[news.subject] += 1 }
}

fn Run.send_to_each_in_turn(edit self) {
  var peer = busy_peer
  while @rumors.waiting_count() > 0 {
    peer = (peer + 1) % member_count
    @ride_to(peer)
  }
}

fn Run.ride_to(edit self, peer: Int) {
  packet = @rumors.pack(peer, settings.timer_room, start)
  @record(packet)
  @check_patience()
}

fn Run.record(edit self, packet: [News<Int>]) {
  if packet.sum(news => news.payload.size) > settings.timer_room { panic("a packet is too large") }
  for news in packet { @sends[news.subject] += 1 }
}

// A run takes a few seconds. This stops one that would take many minutes to fail.
fn Run.check_patience(self) {
  if Clock.monotonic() - @began > 2m { panic("it takes too long to send the items") }
}
