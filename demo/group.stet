// A simulated group of members, on a network that loses a tenth of its packets.

import random { Rng }
import rumors { Settings }
import ./member { Datagram, Id, Member }

pub const member_count = 50
const tick = 50ms

pub data Group {
  members: List<Member>,
  rng: Rng,
  now: MonotonicTime,
  timer_packets: Int = 0,
  largest_packet: Int = 0,
}

pub fn Group.new(seed: Int, now: MonotonicTime, settings: Settings = Settings {}) -> Group {
  var rng = random.new(seed)
  ids = List.filled_by(member_count, i => Id(i))
  members = ids.map(id => {
    Member.new(id, ids.filter(peer => peer != id), settings, rng.below(1 << 60))
  })

  Group { members, rng, now }
}

// A member that's pinging does so about five times a second.
pub fn Group.step(edit self, is_pinging: Bool) {
  @now += tick
  var datagrams = List<Datagram>()
  for id, edit member in @members {
    if is_pinging and @rng.chance(0.25) {
      peer = (id + 1 + @rng.below(member_count - 1)) % member_count
      datagrams.push(member.ping(Id(peer), @now))
    }

    if member.next_wake() is some(time) and time <= @now {
      overdue = member.wake(@now)
      @timer_packets += overdue.size
      datagrams.append(overdue)
    }
  }

  for datagram in datagrams {
    @largest_packet = max(@largest_packet, datagram.bytes.size)
    if not @rng.chance(0.1) { @members[datagram.recipient].receive(datagram.bytes, @now) }
  }
}

pub fn Group.run_until_quiet(edit self, is_pinging: Bool) {
  while @members.any(member => member.next_wake() is not none) { @step(is_pinging) }
}

pub fn Group.count_informed(self, subject: Id, status: Str) -> Int {
  @members.count(member => member.statuses.get(subject) == status)
}
