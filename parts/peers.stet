// The calls about who is a member, and what each peer has. The terms that their claims use are in
// shared_terms.stet.

part of rumors

// Returns the members, in the order that they joined.
pub fn Rumors.members(self) -> List<Peer> { @group.keys() }

// Makes a peer a member, and keeps what it's known to have. Don't add yourself. While there are
// members, nobody else is sent anything.
pub fn Rumors.add_member(edit self, peer: Peer) {
  spec earlier = (old self).members()

  claim @members() == if earlier.has(peer) { earlier } else { earlier + [peer] }
  claim identical(@backlog.items, old @backlog.items) and @changed_only_peer(peer, old self)
  claim earlier.has(peer) or every _, item in @backlog.items { item.count(peer) == 0 }

  @group.add(peer)
}

// Removes a member, and forgets it as a peer. If it isn't a member, nothing changes.
pub fn Rumors.remove_member(edit self, peer: Peer) {
  claim @members() == (old self).members().filter(member => member != peer)
  claim if (old @group).has(peer) {
    @has_forgotten(peer, old self)
  } else {
    identical(self, old self)
  }

  if not @group.has(peer) { return }

  @forget_peer(peer)
  remove_in_order(edit @group, peer)
}

// swap_remove would be quicker, but would lose the order that the members joined in.
fn remove_in_order<Peer: Key + Copy + Owned>(edit group: Set<Peer>, peer: Peer) {
  claim group.keys() == (old group).keys().filter(member => member != peer)
  claim every other: Peer {
    group.has(other) == (other != peer and (old group).has(other))
  }

  group.retain(member => member != peer)
}

// Reports that a peer has this version, as when it acknowledges a packet. It won't be sent that
// version or an older one, even if the news only reaches you later. This doesn't count toward
// quiet_after, since the peer may not have told anyone.
pub fn Rumors.acknowledge(edit self, peer: Peer, subject: Subject, version: u64) {
  claim if @item(subject) is some(item) {
    (old self).item(subject) is some(was)
      and item.holders.has(peer) == (was.holders.has(peer) or version >= item.version)
      and identical(item.counts, was.counts)
      and identical(item.regulars, was.regulars)
  }

  claim @changed_only_peer(peer, old self) and @changed_only(subject, old self)
  claim every other: Peer, about: Subject, unseen: u64 {
    @is_ahead(other, about, unseen)
      == ((old self).is_ahead(other, about, unseen)
        or (other == peer
          and about == subject
          and unseen <= version
          and @is_unseen(subject, unseen)))
  }

  @backlog.add_holder(peer, subject, version)
  if @freshness(subject, version) == :newer { @ahead.add(peer, subject, version) }
}

// Returns the members that may lack a subject's waiting item and haven't been sent it, in the order
// that they joined.
pub fn Rumors.untold(self, subject: Subject) -> List<Peer> {
  claim every peer: Peer {
    result.has(peer)
      == (@is_member(peer) and @may_lack(peer, subject) and @count(peer, subject) == 0)
  }

  item = @backlog.items.get(subject) else return []
  @members().filter(member => item.is_untold(member))
}
