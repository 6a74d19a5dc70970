# Notes

## Open questions about the spec
- **Should an item retire once every peer is known to have it?** The spec gives it no way to, so it waits silently for a new peer. In a small group that acknowledges its packets, every item ends up so. The alternative is to count it as suppressed when its timer finds that all the peers have it, and then a later peer isn't told.
- **How large can a backlog be?** Here each packet steps over the items that its recipient has, which is slow with tens of thousands. An index for each peer would avoid that, but would multiply the memory, and the cost of each change, by the number of peers.
- **Does suppression stop only the timer, or the whole item?** The spec says that the timer is suppressed, and also that an item retires after its allowed sends "unless it is suppressed first". Here it retires the item, so it takes no more rides either.
- **Whose repeats make an item "least repeated"?** Here our own sends count first, and the number of peers who have said it breaks ties.
- **Is a peer known to have what we sent it?** Here it isn't, since packets get lost. It's known once the peer says it or acknowledges it. So a few members that talk mostly to each other can use up a rumor among themselves. The alternative is to send an item to each peer only once, and not make up for a lost packet.
- **Should newer news that's too large to send still replace the older?** Here it's refused and changes nothing, so the older goes on spreading, even to the peer that said the newer. The alternative is to note its version and drop the older item, which leaves nothing to say about the subject.

## Rules that must always hold
1. Newer news replaces older news and starts a fresh count. Older or repeated news never displaces it, even after it has retired.
2. A packet is never over its size limit.
3. An item is sent exactly as many times as it's allowed, unless it's replaced, suppressed or forgotten first.
4. Nobody is sent what they're known to have.
5. A packet takes the least repeated items first, and leaves out nothing that would still fit.
6. An item goes quiet when enough different peers have said it, and not before.
7. An item that finds no ride is sent by its timer, whose waits grow.

## Other rules
- Of items that have been sent equally often and said by as many peers, the largest goes first, and then the oldest.
- A timer's packet starts with the item whose timer ran out first, even if others are less repeated. The rest of it is filled as any packet is.
- If two payloads have the same subject and version, the first is kept.
- Hearing older news from a peer changes nothing, and doesn't hurry the timer.
- A peer that's forgotten still counts toward suppressing the items that it has said, and can't count twice.
- A negative room gives an empty packet. A room over `timer_room` is used in full.
- A timer whose deadline is `MonotonicTime.distant_future()` never runs out.
