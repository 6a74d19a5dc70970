// The terms that only proved.stet uses. They're in this module since they read its private fields.

part of rumors

internal spec fn Rumors.waiting_subjects(self) -> [Subject] { @backlog.items.keys() }

// The subject's timer has run out, and one of the peers isn't known to have its item.
internal spec fn Rumors.is_owed(self, subject: Subject, peers: [Peer], now: MonotonicTime) -> Bool {
  @item(subject) is some(item) and item.timer.has_run_out(now) and not @is_known_to_all(item, peers)
}

// The peer won't be sent this version or an older one, whether that's waiting or still to come.
internal spec fn Rumors.spares(self, peer: Peer, subject: Subject, version: u64) -> Bool {
  (if @item(subject) is some(item) and item.version <= version {
    item.holders.has(peer)
  } else {
    true
  }) and (not @is_unseen(subject, version) or @is_ahead(peer, subject, version))
}

internal spec fn Rumors.has_untold(self, subject: Subject) -> Bool {
  any member in @group { @may_lack(member, subject) and @count(member, subject) == 0 }
}

// If an item is waiting, the peer would be a regular of news that replaced it.
internal spec fn Rumors.will_be_regular(self, peer: Peer, subject: Subject) -> Bool {
  item = @item(subject) else return true
  item.regulars.has(peer) or item.count(peer) > 0
}

internal spec fn Rumors.deadline(self, subject: Subject) -> MonotonicTime {
  @item(subject)?.timer.deadline else MonotonicTime.distant_future()
}
