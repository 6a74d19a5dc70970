// What the package's tests share.

import rumors { News, Packet, Rumors, Settings }

// This isn't the earliest time, so that a timer which ignored the time it was given would show.
pub const start = MonotonicTime.distant_past() + 1h

pub fn news(subject: Str, version: u64, size: Size = 10) -> News<Text> {
  News { subject, version, payload: List.filled(size, u8.wrap(version)) }
}

pub fn door(version: Int, size: Size = 10) -> News<Text> { news("door", u64(version), size) }

pub fn lamp(version: Int, size: Size = 10) -> News<Text> { news("lamp", u64(version), size) }

pub fn new_rumors(
  settings: Settings = Settings {},
  members: [Text] = [],
  seed: i128 = 1,
) -> Rumors<Text, Text> {
  var rumors = Rumors<Text, Text>.new(settings, seed)
  for member in members { rumors.add_member(member) }
  rumors
}

// Returns the next deadline, when something is known to be waiting.
pub fn deadline(rumors: Rumors<Text, Text>) -> MonotonicTime {
  rumors.next_deadline() else panic("nothing is waiting")
}

pub data Sent { time: MonotonicTime, packet: Packet<Text, Text> }

// Returns what the timers send, until nothing is waiting or the time is up.
pub fn follow_deadlines(
  edit rumors: Rumors<Text, Text>,
  peers: [Text] = [],
  until: MonotonicTime = MonotonicTime.distant_future(),
) -> List<Sent> {
  var sent = List<Sent>()
  while rumors.next_deadline() is some(time) and time <= until {
    while rumors.pack_overdue(peers, time) is some(packet) { sent.push(Sent { time, packet }) }
  }

  sent
}
