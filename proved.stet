// This file is only here for its proofs, which are about whole runs of calls. It also has the
// package's other claims proved for subjects and peers that are Text.

import ./rumors { News, Packet, Rumors }

pub type Call =
  | queue(News<Text>)
  | hear(Text, News<Text>)
  | acknowledge(Text, Text, u64)
  | pack(Text, Int)
  | pack_overdue(List<Text>)
  | forget_peer(Text)
  | forget(Text)
  | add_member(Text)
  | remove_member(Text)
  | set_timer_room(Int)

// What a call did to spread news.
type Outcome = sent(Packet<Text, Text>) | called_newer(News<Text>) | nothing

// Each proof that takes a list of calls names just those that it leaves out, so it also covers any
// call that's added here. This is inline because the prover misses one of those proofs otherwise.
inline fn make_call(edit rumors: Rumors<Text, Text>, call: Call, now: MonotonicTime) -> Outcome {
  match call {
    :queue(news) => {
      freshness = rumors.queue(news, now) catch _ { return :nothing }
      if freshness == :newer { return :called_newer(news) }
    }
    :hear(peer, news) => {
      freshness = rumors.hear(peer, news, now) catch _ { return :nothing }
      if freshness == :newer { return :called_newer(news) }
    }
    :acknowledge(peer, subject, version) => rumors.acknowledge(peer, subject, version)
    :pack(recipient, room) => {
      news = rumors.pack(recipient, room, now)
      return :sent(Packet { recipient, news })
    }
    :pack_overdue(peers) => if rumors.pack_overdue(peers, now) is some(packet) {
      return :sent(packet)
    }
    :forget_peer(peer) => rumors.forget_peer(peer)
    :forget(subject) => rumors.forget(subject)
    :add_member(peer) => rumors.add_member(peer)
    :remove_member(peer) => rumors.remove_member(peer)
    :set_timer_room(room) => rumors.set_timer_room(room) catch _ {}
  }

  :nothing
}

// Makes the calls, and returns how many packets carried news about a subject. It leaves out calls
// that could replace, suppress or forget that news.
pub fn total_sends(
  edit rumors: Rumors<Text, Text>,
  subject: Text,
  calls: [(MonotonicTime, Call)],
) -> Int {
  // So the item is never sent more than it's allowed, and it waits until it has had every send.
  claim result + rumors.sends_left(subject) == (old rumors).sends_left(subject)

  var sends = 0
  for (now, call) in calls {
    invariant sends + rumors.sends_left(subject) == (old rumors).sends_left(subject)

    is_left_out = match call {
      :queue(news) => news.subject == subject and rumors.freshness(subject, news.version) == :newer
      :hear(_, news) =>
        news.subject == subject and rumors.freshness(subject, news.version) != :older
      :pack_overdue(peers) => rumors.is_needless(subject, peers, now)
      :forget(about) => about == subject
      else => false
    }

    if is_left_out { continue }
    if make_call(edit rumors, call, now) is :sent(packet) and carries(packet.news, subject) {
      sends += 1
    }
  }

  sends
}

// Calls pack_overdue until it returns none, as a user does at a deadline, and returns whether any
// packet carried news about a subject.
pub fn is_sent_by_timers(
  edit rumors: Rumors<Text, Text>,
  subject: Text,
  peers: [Text],
  now: MonotonicTime,
) -> Bool {
  // The user's loop ends, and no overdue item is left unsent, however many others are waiting.
  claim terminates
  claim if (old rumors).is_owed(subject, peers, now) { result }

  // One that every peer has retires instead.
  claim if (old rumors).is_needless(subject, peers, now) {
    not result and rumors.sends_left(subject) == 0
  }

  spec was_owed = rumors.is_owed(subject, peers, now)
  spec was_needless = rumors.is_needless(subject, peers, now)
  var is_sent = false
  loop {
    decreases rumors.overdue_count(now)
    invariant if was_owed { is_sent or rumors.is_owed(subject, peers, now) }
    invariant if was_needless {
      not is_sent and (rumors.sends_left(subject) == 0 or rumors.is_needless(subject, peers, now))
    }

    packet = rumors.pack_overdue(peers, now) else return is_sent
    if carries(packet.news, subject) { is_sent = true }
  }
}

// Calls pack_overdue at each deadline, as a user does when no more news comes.
pub fn follow_deadlines(edit rumors: Rumors<Text, Text>, peers: [Text]) {
  require not rumors.members().is_empty() or not peers.is_empty()

  // The member goes quiet, apart from any timer whose deadline never comes.
  claim terminates
  claim rumors.waiting_count() == 0 or rumors.next_deadline() == MonotonicTime.distant_future()

  spec subjects = rumors.waiting_subjects()
  while rumors.next_deadline() is some(now) and now < MonotonicTime.distant_future() {
    decreases subjects.sum(subject => rumors.sends_left(subject))
    invariant every subject: Text { rumors.sends_left(subject) == 0 or subjects.has(subject) }

    spec before = rumors
    prove any subject in subjects {
      before.is_owed(subject, peers, now) or before.is_needless(subject, peers, now)
    }

    _ = rumors.pack_overdue(peers, now)
    proof sum_is_less(
      subjects,
      subject => rumors.sends_left(subject),
      subject => before.sends_left(subject),
    )
  }
}

// Acknowledges a version for a peer, makes the calls, and returns whether the peer was sent that
// version or an older one. It leaves out calls that forget the peer or the subject, or remove the
// peer.
pub fn is_told_again(
  edit rumors: Rumors<Text, Text>,
  holder: Text,
  subject: Text,
  version: u64,
  calls: [(MonotonicTime, Call)],
) -> Bool {
  // It makes no difference whether the acknowledgment or the news comes first.
  claim not result

  rumors.acknowledge(holder, subject, version)
  for (now, call) in calls {
    invariant rumors.spares(holder, subject, version)

    is_left_out = match call {
      :forget_peer(peer) | :remove_member(peer) => peer == holder
      :forget(about) => about == subject
      else => false
    }

    if is_left_out { continue }
    if make_call(edit rumors, call, now) is :sent(packet)
        and packet.recipient == holder
        and packet.news.any(news => news.subject == subject and news.version <= version) {
      return true
    }
  }

  false
}

// Hears some news, makes the calls, and returns whether anything older about its subject was sent
// or called newer. It leaves out calls that forget the subject.
pub fn spreads_stale_news(
  edit rumors: Rumors<Text, Text>,
  speaker: Text,
  heard: News<Text>,
  heard_at: MonotonicTime,
  calls: [(MonotonicTime, Call)],
) -> Bool {
  // It makes no difference whether the news was too large.
  claim not result

  _ = rumors.hear(speaker, heard, heard_at) catch _ {}
  for (now, call) in calls {
    invariant rumors.version(heard.subject) is some(newest) and newest >= heard.version

    if call is :forget(subject) and subject == heard.subject { continue }
    spread: List<News<Text>> = match make_call(edit rumors, call, now) {
      :sent(packet) => packet.news
      :called_newer(news) => [news]
      :nothing => []
    }

    if spread.any(news => news.subject == heard.subject and news.version < heard.version) {
      return true
    }
  }

  false
}

// Makes the calls, and returns how many more packets carried a subject's item to a busy peer than
// to a quiet member that was untold. It leaves out calls that could replace the item, that say the
// quiet one has it, or that forget or remove either of the two. Other members may come and go.
pub fn extra_sends_to_busy_peer(
  edit rumors: Rumors<Text, Text>,
  subject: Text,
  busy: Text,
  quiet: Text,
  calls: [(MonotonicTime, Call)],
) -> Int {
  require rumors.untold(subject).has(quiet)

  // So however many packets go to one peer, it can't use up the sends that another is waiting for.
  claim result <= 1

  var to_busy = 0, to_quiet = 0
  for (now, call) in calls {
    invariant to_busy <= to_quiet + 1
    invariant rumors.is_member(quiet)
    invariant rumors.sends_left(subject) == 0
      or (rumors.may_lack(quiet, subject)
        and rumors.count(quiet, subject) == to_quiet
        and rumors.count(busy, subject) >= to_busy)

    is_left_out = match call {
      :queue(news) => news.subject == subject
      :hear(peer, news) => news.subject == subject
        and (peer == quiet or rumors.freshness(subject, news.version) == :newer)
      :acknowledge(peer, about, _) => peer == quiet and about == subject
      :forget_peer(peer) | :remove_member(peer) => peer == busy or peer == quiet
      else => false
    }

    if is_left_out { continue }
    if make_call(edit rumors, call, now) is :sent(packet) and carries(packet.news, subject) {
      if packet.recipient == busy { to_busy += 1 }
      if packet.recipient == quiet { to_quiet += 1 }
    }
  }

  to_busy - to_quiet
}

// Makes the calls for as long as some member is untold about a subject, whose news may keep
// changing. The only packets are rides to one busy member, which is never forgotten or removed.
pub fn ride_to_busy_member(
  edit rumors: Rumors<Text, Text>,
  subject: Text,
  busy: Text,
  calls: [(MonotonicTime, Call)],
) {
  spec was_told = (old rumors).count(busy, subject) > 0
  spec due = (old rumors).deadline(subject)

  // Once it has been sent one version, it can't put off the timer that the others are waiting for.
  claim if was_told and not rumors.untold(subject).is_empty() { rumors.deadline(subject) <= due }

  for (now, call) in calls {
    invariant if was_told { rumors.will_be_regular(busy, subject) }
    invariant if was_told and rumors.has_untold(subject) { rumors.deadline(subject) <= due }

    if rumors.untold(subject).is_empty() { return }

    // The invariants take a long search unless the prover is told that an item is waiting.
    prove rumors.has_untold(subject) and rumors.sends_left(subject) > 0

    is_left_out = match call {
      :pack(peer, _) => peer != busy
      :pack_overdue(_) => true
      :forget_peer(peer) | :remove_member(peer) => peer == busy
      else => false
    }

    if is_left_out { continue }
    _ = make_call(edit rumors, call, now)
  }
}

fn carries(packet: [News<Text>], subject: Text) -> Bool {
  packet.any(news => news.subject == subject)
}

proof fn sum_is_less(subjects: [Text], after: fn(Text) -> Int, before: fn(Text) -> Int) {
  require every subject in subjects { 0 <= after(subject) <= before(subject) }
  require any subject in subjects { after(subject) < before(subject) }
  claim 0 <= subjects.sum(after) < subjects.sum(before)
}
