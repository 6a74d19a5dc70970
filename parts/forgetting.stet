// The calls that forget a subject or a peer. The terms that their claims use are in
// shared_terms.stet.

part of rumors

// Drops all that's held about a subject, including any waiting item. Its version goes too, so wait
// until old news about it has died out, or that will be taken for new.
pub fn Rumors.forget(edit self, subject: Subject) {
  claim @version(subject) is none and @changed_only(subject, old self)
  claim every peer: Peer, other: Subject, version: u64 {
    @is_ahead(peer, other, version)
      == (other != subject and (old self).is_ahead(peer, other, version))
  }

  @versions.swap_remove(subject)
  @ahead.forget(subject)
  _ = @backlog.remove(subject)
}

// Forgets what a peer is known to have, and how often it has been sent each item. Call it when the
// peer restarts. A member stays a member.
pub fn Rumors.forget_peer(edit self, peer: Peer) {
  claim @has_forgotten(peer, old self)

  @backlog.forget_peer(peer)
  @ahead.forget_peer(peer)
}
