// A slow, plain version of the rules, which rumors.tests compares with the package. It keeps every
// subject in one list, in the order that its news came, and shares no logic with the package.

import rumors { Freshness, News, Settings }

pub data Entry {
  news: News<Int>,
  allowed_sends: Int,
  sends: Int = 0,
  // The recipient of each send, unless it has joined or been forgotten since.
  told: List<Int> = [],
  regulars: List<Int> = [],
  speakers: List<Int> = [],
  is_dropped: Bool = false,
  started: MonotonicTime,
  wait: Duration,
  // Deadlines are random, so the test copies the real one here, and checks that it stays the same.
  deadline: MonotonicTime? = none,
  // The deadline of the item that it replaced, until its own timer starts again.
  latest: MonotonicTime = MonotonicTime.distant_future(),
}

fn Entry.count(self, member: Int) -> Int { @told.count(each => each == member) }

// The user has reported that a peer has this version.
pub data Report { peer: Int, subject: Int, version: u64 }

pub data Model {
  settings: Settings,
  entries: List<Entry> = [],
  reports: List<Report> = [],
  members: List<Int> = [],
}

pub fn Model.is_known_to_have(self, peer: Int, news: News<Int>) -> Bool {
  @reports.any(report => {
    report.peer == peer and report.subject == news.subject and report.version >= news.version
  })
}

pub fn Model.entry(self, subject: Int) -> edit Entry? {
  @entries.first_where(entry => entry.news.subject == subject)
}

pub fn Model.waiting(self) -> List<Entry> {
  @entries.filter(entry => {
    not entry.is_dropped
      and entry.sends < entry.allowed_sends
      and entry.speakers.size < @settings.quiet_after
  })
}

pub fn Model.size_of(self, news: News<Int>) -> Int { news.payload.size + @settings.item_overhead }

pub fn Model.usual_sends(self) -> Int {
  per_doubling = @settings.sends_per_doubling else return @settings.allowed_sends
  if @members.is_empty() { return @settings.allowed_sends }
  per_doubling * @members.size.to_radix(2, 1).size
}

// Returns none if the news is refused.
pub fn Model.queue(
  edit self,
  news: News<Int>,
  now: MonotonicTime,
  allowed_sends: Int,
) -> Freshness? {
  if @entry(news.subject) is some(entry) {
    if entry.news.version == news.version { return :same }
    if entry.news.version > news.version { return :older }
  }

  if @size_of(news) > @settings.timer_room { return none }
  @replace(news, now, allowed_sends)
  :newer
}

fn Model.replace(edit self, news: News<Int>, now: MonotonicTime, allowed_sends: Int) {
  var fresh = Entry { news, allowed_sends, started: now, wait: @settings.first_wait }
  for replaced in @waiting().filter(entry => entry.news.subject == news.subject) {
    fresh.latest = replaced.deadline else panic("it was copied")
    fresh.regulars = replaced.regulars + @members.filter(member => replaced.count(member) > 0)
  }

  @entries.retain(entry => entry.news.subject != news.subject)
  @entries.push(fresh)
}

pub fn Model.drop_item(edit self, subject: Int) {
  edit entry = @entry(subject) else panic("no such subject")
  entry.is_dropped = true
}

pub fn Model.hear(edit self, peer: Int, news: News<Int>, now: MonotonicTime) -> Freshness? {
  freshness = @queue(news, now, @usual_sends())
  if freshness is none {
    @replace(news, now, @settings.allowed_sends)
    @drop_item(news.subject)
  }

  @acknowledge(peer, news.subject, news.version)
  for edit entry in @entries {
    if entry.news.subject == news.subject and entry.news.version == news.version {
      entry.speakers.push_unique(peer)
    }
  }

  freshness
}

pub fn Model.acknowledge(edit self, peer: Int, subject: Int, version: u64) {
  @reports.push(Report { peer, subject, version })
}

pub fn Model.forget(edit self, subject: Int) {
  @entries.retain(entry => entry.news.subject != subject)
  @reports.retain(report => report.subject != subject)
}

pub fn Model.forget_peer(edit self, peer: Int) {
  @reports.retain(report => report.peer != peer)
  for edit entry in @entries { entry.regulars.retain(each => each != peer) }
  @reset_counts(peer)
}

fn Model.reset_counts(edit self, peer: Int) {
  for edit entry in @entries { entry.told.retain(each => each != peer) }
}

pub fn Model.add_member(edit self, peer: Int) {
  if not @members.has(peer) { @reset_counts(peer) }
  @members.push_unique(peer)
}

pub fn Model.remove_member(edit self, peer: Int) {
  if @members.has(peer) { @forget_peer(peer) }
  @members.retain(member => member != peer)
}

// Returns whether the change was made.
pub fn Model.set_timer_room(edit self, room: Int) -> Bool {
  if room < 0 or @waiting().any(entry => @size_of(entry.news) > room) { return false }
  @settings.timer_room = room
  true
}

pub fn Model.may_tell(self, peer: Int, entry: Entry) -> Bool {
  if @is_known_to_have(peer, entry.news) { return false }
  if @members.is_empty() { return true }

  @members.has(peer) and @members.all(other => {
    @is_known_to_have(other, entry.news) or entry.count(other) >= entry.count(peer)
  })
}

pub fn Model.untold(self, subject: Int) -> List<Int> {
  waiting = @waiting()
  @members.filter(member => waiting.any(entry => {
    entry.news.subject == subject
      and not @is_known_to_have(member, entry.news)
      and not entry.told.has(member)
  }))
}

pub fn Model.back_off(edit self, subject: Int, now: MonotonicTime) {
  edit entry = @entry(subject) else panic("no such subject")
  entry.wait = min(entry.wait + entry.wait, @settings.longest_wait)
  entry.started = now
  entry.deadline = none
  entry.latest = MonotonicTime.distant_future()
}

// A timer's packet has a lead item, which goes in before the others.
pub fn Model.pack(
  edit self,
  recipient: Int,
  room: Int,
  now: MonotonicTime,
  lead: Int? = none,
) -> List<News<Int>> {
  var packet = List<News<Int>>()
  line = @waiting().sorted_by(entry => {
    (entry.news.subject != lead, entry.sends, entry.speakers.size, -entry.news.payload.size)
  })

  for entry in line {
    fits = packet.sum(news => @size_of(news)) + @size_of(entry.news) <= room
    if fits and @may_tell(recipient, entry) { packet.push(entry.news) }
  }

  for news in packet {
    edit entry = @entry(news.subject) else panic("no such subject")
    entry.sends += 1
    entry.told.push(recipient)
    if news.subject == lead { entry.regulars = [] }
    is_regular = entry.regulars.has(recipient)
    if not is_regular or @untold(news.subject).is_empty() { @back_off(news.subject, now) }
  }

  packet
}
