// The terms that the claims of several files share. Only proofs use them.

part of rumors

// What's waiting.

spec fn Rumors.item(self, subject: Subject) -> Item<Peer>? { @backlog.items.get(subject) }

spec fn Rumors.is_waiting(self, news: News<Subject>) -> Bool {
  @item(news.subject) is some(item)
    and item.version == news.version
    and item.payload == news.payload
}

spec fn Rumors.size_of(self, news: News<Subject>) -> Int {
  news.payload.size + @settings.item_overhead
}

// What's known of a peer.

internal spec fn Rumors.is_member(self, peer: Peer) -> Bool { @group.has(peer) }

internal spec fn Rumors.may_lack(self, peer: Peer, subject: Subject) -> Bool {
  @item(subject) is some(item) and not item.holders.has(peer)
}

internal spec fn Rumors.count(self, member: Peer, subject: Subject) -> Int {
  @item(subject)?.count(member) else 0
}

spec fn Rumors.is_unseen(self, subject: Subject, version: u64) -> Bool {
  not (@version(subject) is some(seen) and seen >= version)
}

// The peer has acknowledged this version or a newer one, and we've yet to see either.
spec fn Rumors.is_ahead(self, peer: Peer, subject: Subject, version: u64) -> Bool {
  @is_unseen(subject, version) and @ahead.has(peer, subject, version)
}

// What a call has left alone.

spec fn Rumors.changed_only(self, subject: Subject, before: Rumors<Subject, Peer>) -> Bool {
  @settings == before.settings and identical(@group, before.group) and every other: Subject {
    other == subject
      or (identical(@item(other), before.item(other)) and @version(other) == before.version(other))
  }
}

// The same items are waiting, with the same sends and timers. All that's changed in them is this
// peer's count, whether it's a regular, and whether it's known to have them.
spec fn Rumors.changed_only_peer(self, peer: Peer, before: Rumors<Subject, Peer>) -> Bool {
  @settings == before.settings
    and identical(@versions, before.versions)
    and every subject: Subject {
      if @item(subject) is some(item) {
        before.item(subject) is some(was)
          and identical(item, Item {
            ..was,
            holders: item.holders,
            counts: item.counts,
            regulars: item.regulars,
          })
          and every other: Peer {
            other == peer
              or (item.holders.has(other) == was.holders.has(other)
                and item.regulars.has(other) == was.regulars.has(other)
                and item.counts.get(other) == was.counts.get(other))
          }
      } else {
        before.item(subject) is none
      }
    }
}

// Nothing is known of what the peer has or has been sent, and nothing else about an item has
// changed.
spec fn Rumors.has_forgotten(self, peer: Peer, before: Rumors<Subject, Peer>) -> Bool {
  @changed_only_peer(peer, before)
    and (every _, item in @backlog.items {
      not item.holders.has(peer) and not item.counts.has(peer) and not item.regulars.has(peer)
    })
    and every other: Peer, subject: Subject, version: u64 {
      @is_ahead(other, subject, version)
        == (other != peer and before.is_ahead(other, subject, version))
    }
}
