// A simulated group of members, on a network that loses a tenth of its packets.

import random { Rng }
import rumors { Settings }
import ./member { Datagram, Id, Member }

pub const member_count = 50
const ring_size = 3
const tick = 50ms

// The packets that members send anyway. With pings, each member pings one at random about five
// times a second. In a busy ring, the first three each ping the next at every tick, and the rest
// are idle.
pub table Traffic | title: Str {
  pings           | "With pings to ride on"
  idle            | "With no traffic"
  busy_ring       | "With three members in a busy ring"
}

pub data Group {
  members: List<Member>,
  rng: Rng,
  now: MonotonicTime,
  timer_packets: Int = 0,
  largest_packet: Int = 0,
}

pub fn Group.new(seed: Int, now: MonotonicTime, settings: Settings = Settings {}) -> Group {
  var rng = random.new(seed)
  ids = List.filled_by(member_count, i => Id(i))
  members = ids.map(id => {
    Member.new(id, ids.filter(peer => peer != id), settings, rng.below(1 << 60))
  })

  Group { members, rng, now }
}

pub fn Group.step(edit self, traffic: Traffic) {
  @now += tick
  var datagrams = List<Datagram>()
  for id, edit member in @members {
    if traffic is :pings and @rng.chance(0.25) {
      peer = (id + 1 + @rng.below(member_count - 1)) % member_count
      datagrams.push(member.ping(Id(peer), @now))
    } else if traffic is :busy_ring and id < ring_size {
      datagrams.push(member.ping(Id((id + 1) % ring_size), @now))
    }

    if member.next_wake() is some(time) and time <= @now {
      overdue = member.wake(@now)
      @timer_packets += overdue.size
      datagrams.append(overdue)
    }
  }

  for datagram in datagrams {
    @largest_packet = max(@largest_packet, datagram.bytes.size)
    if not @rng.chance(0.1) { @members[datagram.recipient].receive(datagram.bytes, @now) }
  }
}

pub fn Group.run_until_quiet(edit self, traffic: Traffic) {
  while @members.any(member => member.next_wake() is not none) { @step(traffic) }
}

pub fn Group.count_informed(self, subject: Id, status: Str) -> Int {
  @members.count(member => member.statuses.get(subject) == status)
}
