// A slow, plain version of the rules, and then a Trial that compares the package with it. The model
// keeps every subject in one list, in the order that its news came, and shares no logic with the
// package.

import random { Rng }
import rumors { Count, Freshness, News, RoomTooSmall, Rumors, Settings, peek_item }
import ./helpers { start }

data Entry {
  news: News<Int>,
  allowed_sends: Int,
  sends: Int = 0,
  // The recipient of each send, unless it has joined or been forgotten since.
  told: List<Int> = [],
  regulars: List<Int> = [],
  speakers: List<Int> = [],
  is_dropped: Bool = false,
  started: MonotonicTime,
  wait: Duration,
  // Deadlines are random, so the test copies the real one here, and checks that it stays the same.
  deadline: MonotonicTime? = none,
  // The deadline of the item that it replaced, until its own timer starts again.
  latest: MonotonicTime = MonotonicTime.distant_future(),
}

fn Entry.count(self, member: Int) -> Int { @told.count(each => each == member) }

// The user has reported that a peer has this version.
data Report { peer: Int, subject: Int, version: u64 }

data Model {
  settings: Settings,
  entries: List<Entry> = [],
  reports: List<Report> = [],
  members: List<Int> = [],
}

fn Model.is_known_to_have(self, peer: Int, news: News<Int>) -> Bool {
  @reports.any(report => {
    report.peer == peer and report.subject == news.subject and report.version >= news.version
  })
}

fn Model.entry(self, subject: Int) -> edit Entry? {
  @entries.first_where(entry => entry.news.subject == subject)
}

fn Model.waiting(self) -> List<Entry> {
  @entries.filter(entry => {
    not entry.is_dropped
      and entry.sends < entry.allowed_sends
      and entry.speakers.size < @settings.quiet_after
  })
}

fn Model.size_of(self, news: News<Int>) -> Int { news.payload.size + @settings.item_overhead }

fn Model.usual_sends(self) -> Int {
  per_doubling = @settings.sends_per_doubling else return @settings.allowed_sends
  if @members.is_empty() { return @settings.allowed_sends }
  per_doubling * @members.size.to_radix(2, 1).size
}

// Returns none if the news is refused.
fn Model.queue(edit self, news: News<Int>, now: MonotonicTime, allowed_sends: Int) -> Freshness? {
  if @entry(news.subject) is some(entry) {
    if entry.news.version == news.version { return :same }
    if entry.news.version > news.version { return :older }
  }

  if @size_of(news) > @settings.timer_room { return none }
  @replace(news, now, allowed_sends)
  :newer
}

fn Model.replace(edit self, news: News<Int>, now: MonotonicTime, allowed_sends: Int) {
  var fresh = Entry { news, allowed_sends, started: now, wait: @settings.first_wait }
  for replaced in @waiting().filter(entry => entry.news.subject == news.subject) {
    fresh.latest = replaced.deadline else panic("it was copied")
    fresh.regulars = replaced.regulars + @members.filter(member => replaced.count(member) > 0)
  }

  @entries.retain(entry => entry.news.subject != news.subject)
  @entries.push(fresh)
}

fn Model.drop_item(edit self, subject: Int) {
  edit entry = @entry(subject) else panic("no such subject")
  entry.is_dropped = true
}

fn Model.hear(edit self, peer: Int, news: News<Int>, now: MonotonicTime) -> Freshness? {
  freshness = @queue(news, now, @usual_sends())
  if freshness is none {
    @replace(news, now, @settings.allowed_sends)
    @drop_item(news.subject)
  }

  @acknowledge(peer, news.subject, news.version)
  for edit entry in @entries {
    if entry.news.subject == news.subject and entry.news.version == news.version {
      entry.speakers.push_unique(peer)
    }
  }

  freshness
}

fn Model.acknowledge(edit self, peer: Int, subject: Int, version: u64) {
  @reports.push(Report { peer, subject, version })
}

fn Model.forget(edit self, subject: Int) {
  @entries.retain(entry => entry.news.subject != subject)
  @reports.retain(report => report.subject != subject)
}

fn Model.forget_peer(edit self, peer: Int) {
  @reports.retain(report => report.peer != peer)
  for edit entry in @entries { entry.regulars.retain(each => each != peer) }
  @reset_counts(peer)
}

fn Model.reset_counts(edit self, peer: Int) {
  for edit entry in @entries { entry.told.retain(each => each != peer) }
}

fn Model.add_member(edit self, peer: Int) {
  if not @members.has(peer) { @reset_counts(peer) }
  @members.push_unique(peer)
}

fn Model.remove_member(edit self, peer: Int) {
  if @members.has(peer) { @forget_peer(peer) }
  @members.retain(member => member != peer)
}

// Returns whether the change was made.
fn Model.set_timer_room(edit self, room: Int) -> Bool {
  if room < 0 or @waiting().any(entry => @size_of(entry.news) > room) { return false }
  @settings.timer_room = room
  true
}

fn Model.may_tell(self, peer: Int, entry: Entry) -> Bool {
  if @is_known_to_have(peer, entry.news) { return false }
  if @members.is_empty() { return true }

  @members.has(peer) and @members.all(other => {
    @is_known_to_have(other, entry.news) or entry.count(other) >= entry.count(peer)
  })
}

fn Model.untold(self, subject: Int) -> List<Int> {
  waiting = @waiting()
  @members.filter(member => waiting.any(entry => {
    entry.news.subject == subject
      and not @is_known_to_have(member, entry.news)
      and not entry.told.has(member)
  }))
}

fn Model.back_off(edit self, subject: Int, now: MonotonicTime) {
  edit entry = @entry(subject) else panic("no such subject")
  entry.wait = min(entry.wait + entry.wait, @settings.longest_wait)
  entry.started = now
  entry.deadline = none
  entry.latest = MonotonicTime.distant_future()
}

// A timer's packet has a lead item, which goes in before the others.
fn Model.pack(
  edit self,
  recipient: Int,
  room: Int,
  now: MonotonicTime,
  lead: Int? = none,
) -> List<News<Int>> {
  var packet = List<News<Int>>()
  line = @waiting().sorted_by(entry => {
    (entry.news.subject != lead, entry.sends, entry.speakers.size, -entry.news.payload.size)
  })

  for entry in line {
    fits = packet.sum(news => @size_of(news)) + @size_of(entry.news) <= room
    if fits and @may_tell(recipient, entry) { packet.push(entry.news) }
  }

  for news in packet {
    edit entry = @entry(news.subject) else panic("no such subject")
    entry.sends += 1
    entry.told.push(recipient)
    if news.subject == lead { entry.regulars = [] }
    is_regular = entry.regulars.has(recipient)
    if not is_regular or @untold(news.subject).is_empty() { @back_off(news.subject, now) }
  }

  packet
}

// Runs the same calls on the package and the model. There are few subjects, versions, peers and
// sizes, so that calls often meet.
type Trial { real: Rumors<Int, Int>, model: Model, now: MonotonicTime = start }

fn Trial.step(edit self, edit rng: Rng, subject_count: Count) {
  (peer, subject) = (rng.below(4), rng.below(subject_count))

  // Some versions leap ahead, so that later ones fall between them and the newest that's been seen.
  change = if rng.chance(0.2) { rng.between(2, 4) } else { rng.between(-1, 1) }
  version = u64(max(0, Int(@real.version(subject) else 0) + change))
  said = News { subject, version, payload: rng.bytes(rng.below(9)) }
  match rng.below(20) {
    0..=2 => {
      allowed_sends: Count? = if rng.chance(0.7) { 1 + rng.below(5) } else { none }
      answer = some(@real.queue(said, @now, allowed_sends)) catch _ { none }
      expect answer == @model.queue(said, @now, allowed_sends else @model.usual_sends())
    }
    3..=9 => {
      answer = some(@real.hear(peer, said, @now)) catch _ { none }
      expect answer == @model.hear(peer, said, @now)
    }
    10 | 11 => {
      @real.acknowledge(peer, subject, version)
      @model.acknowledge(peer, subject, version)
    }
    12 => {
      @real.forget(subject)
      @model.forget(subject)
    }
    13 => {
      @real.forget_peer(peer)
      @model.forget_peer(peer)
    }
    14..=16 => {
      room = rng.between(-1, 20)
      expect @real.pack(peer, room, @now) == @model.pack(peer, room, @now)
    }
    else => @check_overdue(rng.sample([0, 1, 2, 3], rng.below(4)))
  }

  @compare(subject_count)
  @now += rng.below(4) * 1us
}

fn Trial.change_members(edit self, edit rng: Rng) {
  peer = rng.below(4)
  if rng.chance(0.6) {
    @real.add_member(peer)
    @model.add_member(peer)
  } else {
    @real.remove_member(peer)
    @model.remove_member(peer)
  }
}

fn Trial.change_room(edit self, room: Int) {
  is_made = @model.set_timer_room(room)
  if is_made {
    @real.set_timer_room(room)
  } else {
    expect @real.set_timer_room(room) fails RoomTooSmall { .. }
  }
}

fn Trial.check_overdue(edit self, listed: [Int]) {
  packet = @real.pack_overdue(listed, @now)
  peers: List<Int> = if @model.members.is_empty() { listed } else { @model.members }
  for entry in @model.waiting().sorted_by(entry => entry.deadline else panic("it was copied")) {
    if entry.deadline is some(time) and time > @now { break }
    if peers.is_empty() {
      @model.back_off(entry.news.subject, @now)
      continue
    }

    if peers.all(peer => @model.is_known_to_have(peer, entry.news)) {
      @model.drop_item(entry.news.subject)
      continue
    }

    recipient = packet?.recipient else panic("an overdue item wasn't sent")
    expect peers.has(recipient) and @model.may_tell(recipient, entry)
    expect packet?.news
      == @model.pack(recipient, @model.settings.timer_room, @now, entry.news.subject)
    return
  }

  expect packet is none
}

fn Trial.compare(edit self, subject_count: Count) {
  expect @real.members() == @model.members
  expect @real.timer_room() == @model.settings.timer_room

  waiting = @model.waiting()
  for subject in 0..subject_count {
    expect @real.version(subject) == @model.entry(subject)?.news.version
    expect @real.untold(subject) == @model.untold(subject)
    expect @real.sends_left(subject) == waiting
      .filter(each => each.news.subject == subject)
      .sum(each => each.allowed_sends - each.sends)
  }

  var deadlines = List<MonotonicTime>()
  for subject in waiting.map(each => each.news.subject) {
    edit entry = @model.entry(subject) else panic("it's waiting")
    item = peek_item(@real, subject)
    expect item.regulars == Set.of(entry.regulars) and item.timer.wait == entry.wait

    time = item.timer.deadline
    expect time >= min(entry.started + entry.wait / 2, entry.latest)
    expect time <= min(entry.started + entry.wait, entry.latest)
    expect entry.deadline is none or entry.deadline == time
    entry.deadline = time
    deadlines.push(time)
  }

  expect @real.waiting_count() == waiting.size and @real.next_deadline() == deadlines.min()
}

test "any run of calls gives what the model gives" (seed: u32) {
  var rng = random.new(seed)
  settings = Settings {
    allowed_sends: 1 + rng.below(6),
    sends_per_doubling: if rng.chance(0.5) { 1 + rng.below(4) } else { none },
    quiet_after: 1 + rng.below(4),
    item_overhead: u16(rng.below(3)),
    timer_room: 6 + rng.below(12),
    first_wait: (1 + rng.below(20)) * 1us,
    longest_wait: (20 + rng.below(60)) * 1us,
  }

  var trial = Trial { real: Rumors.new(settings, seed), model: Model { settings } }
  subject_count = 1 + rng.below(12)
  has_members = each(false, true)
  changes_room = each(false, true)
  for _ in 0..150 {
    if has_members and rng.chance(0.15) {
      trial.change_members(edit rng)
      trial.compare(subject_count)
    }

    if changes_room and rng.chance(0.15) {
      trial.change_room(rng.between(-1, 20))
      trial.compare(subject_count)
    }

    trial.step(edit rng, subject_count)
  }
}
