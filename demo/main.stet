// Spreads news through a simulated group that loses a tenth of its packets: first while the members
// ping each other, and then while they don't, so that only the timers can spread it.

import random { Rng }
import ./member { Datagram, Id, Member }

const member_count = 50
const tick = 50ms

type Group {
  members: List<Member>,
  rng: Rng,
  now: MonotonicTime,
  timer_packets: Int = 0,
  largest_packet: Int = 0,
}

fn Group.new(seed: Int, now: MonotonicTime) -> Group {
  var rng = random.new(seed)
  ids = List.filled_by(member_count, i => Id(i))
  members = ids.map(id => Member.new(id, ids.filter(peer => peer != id), rng.below(1 << 60)))
  Group { members, rng, now }
}

// A member that's pinging does so about five times a second.
fn Group.step(edit self, is_pinging: Bool) {
  @now += tick
  var datagrams = List<Datagram>()
  for id, edit member in @members {
    if is_pinging and @rng.chance(0.25) {
      peer = (id + 1 + @rng.below(member_count - 1)) % member_count
      datagrams.push(member.ping(Id(peer), @now))
    }

    if member.next_wake() is some(time) and time <= @now {
      overdue = member.wake(@now)
      @timer_packets += overdue.size
      datagrams.append(overdue)
    }
  }

  for datagram in datagrams {
    @largest_packet = max(@largest_packet, datagram.bytes.size)
    if not @rng.chance(0.1) { @members[datagram.recipient].receive(datagram.bytes, @now) }
  }
}

fn Group.run_until_quiet(edit self, is_pinging: Bool) {
  while @members.any(member => member.next_wake() is not none) { @step(is_pinging) }
}

fn Group.count_informed(self, subject: Id, status: Str) -> Int {
  @members.count(member => member.statuses.get(subject) == status)
}

fn main() {
  for is_pinging in [true, false] {
    began = Clock.monotonic()
    var group = Group.new(1, began)
    group.members[0].announce(1, "out to lunch", began)
    group.run_until_quiet(is_pinging)
    Console.print(if is_pinging { "With pings to ride on:" } else { "With no traffic:" })
    Console.print("  {group.count_informed(0, "out to lunch")} of {member_count} members heard.")
    Console.print("  Timers sent {group.timer_packets} packets.")
    Console.print("  All were quiet after {group.now - began}.")
  }
}
