// The peers that are ahead of us: they've acknowledged a version that we haven't seen yet.

pub type Ahead<Subject: Key + Copy + Owned, Peer: Key + Copy + Owned> {
  versions: Map<Subject, Map<Peer, u64>>,
}

pub fn Ahead.new() -> Ahead<Subject, Peer> { Ahead { versions: Map() } }

// The peer has acknowledged this version or a newer one.
pub spec fn Ahead.has(self, peer: Peer, subject: Subject, version: u64) -> Bool {
  @versions.get(subject) is some(peers) and peers.get(peer) is some(newest) and newest >= version
}

pub fn Ahead.add(edit self, peer: Peer, subject: Subject, version: u64) {
  edit peers = @versions.get_or_insert(subject, Map())
  peers[peer] = max(peers.get(peer) else 0, version)
}

// Returns the peers that have a version which has just arrived, and drops those that are no longer
// ahead.
pub fn Ahead.catch_up(edit self, subject: Subject, arrived: u64) -> Set<Peer> {
  claim every peer: Peer { result.has(peer) == (old self).has(peer, subject, arrived) }
  claim every peer: Peer, about: Subject, version: u64 {
    if about != subject or version > arrived {
      @has(peer, about, version) == (old self).has(peer, about, version)
    }
  }

  var holders = Set<Peer>()
  var peers = @versions.swap_remove(subject) else return holders
  for peer, newest in peers {
    if newest >= arrived { holders.add(peer) }
  }

  peers.retain((_, newest) => newest > arrived)
  if not peers.is_empty() { @versions[subject] = peers }
  holders
}

pub fn Ahead.forget(edit self, subject: Subject) { @versions.swap_remove(subject) }

pub fn Ahead.forget_peer(edit self, peer: Peer) {
  claim every other: Peer, subject: Subject, version: u64 {
    @has(other, subject, version) == (other != peer and (old self).has(other, subject, version))
  }

  for _, edit peers in @versions { peers.swap_remove(peer) }
  @versions.retain((_, peers) => not peers.is_empty())
}
