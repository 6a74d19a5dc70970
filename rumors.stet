// Holds news until it can ride on a packet that you're sending anyway.

pub module

import ./backlog { Backlog }
import ./item { Item }

pub type Count = item.Count

pub data Settings {
  // How many times an item is sent before it retires.
  allowed_sends: Count = 8,
  // An item is suppressed once this many different peers have been heard saying it. The peer that
  // first told you is one of them, so with 1, news from a peer is never passed on.
  quiet_after: Count = 4,
  // The bytes that your packet format adds to each payload, such as a length in front of it.
  item_overhead: u16 = 0,
}

// What's being said about a subject. A higher version is newer. The payload is the whole message as
// it goes on the wire, so it should spell out the subject and the version too.
pub data News<Subject> { subject: Subject, version: u64, payload: List<u8> }

// How some news compares with the newest that had been seen about its subject.
pub type Freshness = newer | same | older

pub type Rumors<Subject: Key + Copy + Owned, Peer: Key + Copy + Owned> {
  settings: Settings,
  // A version outlives its item, or a late echo would start the rumor all over again.
  versions: Map<Subject, u64>,
  backlog: Backlog<Subject, Peer>,
  next_serial: Size = 0,
}

pub fn Rumors.new(settings: Settings) -> Rumors<Subject, Peer> {
  Rumors { settings, versions: Map(), backlog: Backlog.new() }
}

// Returns the number of items that are waiting to be sent.
pub fn Rumors.waiting_count(self) -> Size { @backlog.items.size }

// Returns the newest version that has been seen, even if its item has retired.
pub fn Rumors.version(self, subject: Subject) -> u64? { @versions.get(subject) }

// Returns how many more times a subject's news may be sent, which is 0 if none is waiting.
pub fn Rumors.sends_left(self, subject: Subject) -> Int {
  @backlog.items.get(subject)?.sends_left() else 0
}

pub fn Rumors.freshness(self, subject: Subject, version: u64) -> Freshness {
  newest = @version(subject) else return :newer
  if version > newest { :newer } else if version == newest { :same } else { :older }
}

// Queues news of your own. If it's newer, it replaces whatever was waiting about its subject, and
// starts afresh. Otherwise nothing changes. allowed_sends overrides the setting for this item.
pub fn Rumors.queue(
  edit self,
  take news: News<Subject>,
  allowed_sends: Count? = none,
) -> Freshness {
  freshness = @freshness(news.subject, news.version)
  if freshness != :newer { return freshness }

  News { subject, version, payload } = take news
  @versions[subject] = version
  @backlog.put(subject, Item {
    serial: @next_serial,
    version,
    size: payload.size + @settings.item_overhead,
    payload,
    allowed_sends: allowed_sends else @settings.allowed_sends,
  })

  @next_serial += 1
  :newer
}

// Reports news that a peer said, whether to you or to someone else. Newer news is queued, to be
// passed on. Unless it's older, the peer is then known to have it, and counts toward quiet_after.
pub fn Rumors.hear(
  edit self,
  peer: Peer,
  take news: News<Subject>,
  allowed_sends: Count? = none,
) -> Freshness {
  subject = news.subject
  freshness = @queue(news, allowed_sends)
  if freshness != :older { @count_speaker(peer, subject) }
  freshness
}

fn Rumors.count_speaker(edit self, peer: Peer, subject: Subject) {
  var item = @backlog.remove(subject) else return
  item.holders.add(peer)
  item.speakers.add(peer)
  if item.speakers.size < @settings.quiet_after { @backlog.put(subject, item) }
}

// Reports that a peer has this version, as when it acknowledges a packet. It won't be sent the
// waiting item, unless that's newer. This doesn't count toward quiet_after, since the peer may not
// have told anyone.
pub fn Rumors.acknowledge(edit self, peer: Peer, subject: Subject, version: u64) {
  @backlog.add_holder(peer, subject, version)
}

// Forgets what a peer is known to have. Call it when the peer restarts.
pub fn Rumors.forget_peer(edit self, peer: Peer) { @backlog.remove_holder(peer) }

// Returns the news to attach to a packet that has this many bytes to spare, and counts it as sent.
// The least repeated items go first. One that doesn't fit, or that the recipient is known to have,
// is passed over for others.
pub fn Rumors.pack(edit self, recipient: Peer, room: Int) -> List<News<Subject>> {
  @backlog.choose(recipient, room).map(subject => @send(subject))
}

// Counts one send of an item, and retires it if that was its last.
fn Rumors.send(edit self, subject: Subject) -> News<Subject> {
  var item = @backlog.remove(subject) else panic("only a waiting item is sent")
  news = News { subject, version: item.version, payload: item.payload }
  item.sends += 1
  if not item.is_finished() { @backlog.put(subject, item) }
  news
}

// Drops all that's held about a subject, including any waiting item. Its version goes too, so wait
// until old news about it has died out, or that will be taken for new.
pub fn Rumors.forget(edit self, subject: Subject) {
  @versions.swap_remove(subject)
  _ = @backlog.remove(subject)
}
