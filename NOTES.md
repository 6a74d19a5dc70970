# Notes

## Open questions about the spec
- **Does suppression stop only the timer, or the whole item?** The spec says that the timer is suppressed, and also that an item retires after its allowed sends "unless it is suppressed first". Here it retires the item, so it takes no more rides either.
- **Whose repeats make an item "least repeated"?** Here our own sends count first, and the number of peers who have said it breaks ties.
- **Is a peer known to have what we sent it?** Here it isn't, since packets get lost. It's known once the peer says it or acknowledges it.
- **What becomes of an item that every peer has, in a group too small to suppress it?** The spec gives it no way to retire, so it waits silently for a new peer.

## Rules that must always hold
1. Newer news replaces older news and starts a fresh count. Older or repeated news never displaces it, even after it has retired.
2. A packet is never over its size limit.
3. An item is sent exactly as many times as it's allowed, unless it's replaced, suppressed or forgotten first.
4. Nobody is sent what they're known to have.
5. A packet takes the least repeated items first, and leaves out nothing that would still fit.
6. An item goes quiet when enough different peers have said it, and not before.
7. An item that finds no ride is sent by its timer, whose waits grow.

## Other rules
- Of items that have been sent equally often and said by as many peers, the largest goes first, and then the oldest.
- A timer's packet starts with the item whose timer ran out first, even if others are less repeated. The rest of it is filled as any packet is.
- If two payloads have the same subject and version, the first is kept.
- Hearing older news from a peer changes nothing, and doesn't hurry the timer.
- A peer that's forgotten still counts toward suppressing the items that it has said, and can't count twice.
- A negative room gives an empty packet. A room over `timer_room` is used in full.
- A timer whose deadline is `MonotonicTime.distant_future()` never runs out.
