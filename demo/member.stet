// One member of a group whose members each have a status. This is the part to copy: it shows where
// each call goes, and leaves the network and the clock to its caller.

import cursor
import rumors { News, Rumors, Settings }

pub const packet_limit = 512

// A packet is its sender's id, and then each payload behind its length. A payload is the id of the
// member that it's about, a version and a status.
const header_size = 2
const length_size = 2

pub type Id = u16
pub data Datagram { recipient: Id, bytes: List<u8> }

pub type Member { id: Id, rumors: Rumors<Id, Id>, pub readonly statuses: Map<Id, Text> = Map() }

// A real program would take its seed from Random.
pub fn Member.new(id: Id, peers: [Id], settings: Settings, seed: Int) -> Member {
  sized = Settings {
    ..settings,
    item_overhead: length_size,
    timer_room: packet_limit - header_size,
  }

  var rumors = Rumors<Id, Id>.new(sized, seed)
  for peer in peers { rumors.add_member(peer) }
  Member { id, rumors }
}

// The version has to grow each time, even across a restart.
pub fn Member.announce(edit self, version: u64, status: Str, now: MonotonicTime) {
  payload = concat([@id.be_bytes(), version.be_bytes(), status])
  if @rumors.queue(News { subject: @id, version, payload }, now) == :newer {
    @statuses[@id] = status
  }
}

// A ping stands for any message that the program sends anyway.
pub fn Member.ping(edit self, recipient: Id, now: MonotonicTime) -> Datagram {
  @encode(recipient, @rumors.pack(recipient, packet_limit - header_size, now))
}

pub fn Member.next_wake(self) -> MonotonicTime? { @rumors.next_deadline() }

pub fn Member.wake(edit self, now: MonotonicTime) -> List<Datagram> {
  var datagrams = List<Datagram>()
  while @rumors.pack_overdue(now: now) is some(packet) {
    datagrams.push(@encode(packet.recipient, packet.news))
  }

  datagrams
}

// A real program would check who sent the packet first, since a forged version silences a subject.
pub fn Member.receive(edit self, bytes: [u8], now: MonotonicTime) {
  var packet = cursor.new(bytes)
  sender = packet.be16()
  while not packet.is_at_end() {
    payload = packet.bytes(packet.be16())
    var fields = cursor.new(payload)
    (subject, version) = (fields.be16(), fields.be64())

    // Only newer news is refused as too large, and it won't be called newer when it comes again.
    freshness = @rumors.hear(sender, News { subject, version, payload }, now) catch _ { :newer }
    if freshness == :newer { @statuses[subject] = fields.rest.utf8_lossy() }
  }
}

fn Member.encode(self, recipient: Id, news: [News<Id>]) -> Datagram {
  var bytes = List<u8>()
  bytes.put_be16(@id)
  for each in news {
    bytes.put_be16(u16(each.payload.size))
    bytes.extend(each.payload)
  }

  Datagram { recipient, bytes }
}
