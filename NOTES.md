# Notes

## Open questions about the spec
- **Should a send be kept back for the timer when busy members could use them all?** With as many busy members as an item has sends, each version retires on rides to them, and so passes on no deadline and no regulars. The other members then only hear through those. That's left as it is, since keeping a send back would break rule 5, and regulars play no part in what's packed.

## Rules that must always hold
1. Newer news replaces older news and starts a fresh count. Older or repeated news never displaces it, even after it has retired.
2. A packet is never over its size limit.
3. An item is sent exactly as many times as it's allowed. It retires with sends left only if it's replaced, forgotten, said by enough peers, or overdue and known to every one of at least one peer. Here and in rules 7 and 9, the timers' peers are the members, or the given list if there are none.
4. Nobody is sent what they're known to have.
5. A packet takes the least repeated items first, and leaves out nothing that would still fit, unless rule 4 or 10 keeps it from the recipient.
6. Repeats suppress an item when enough different peers have said it, and not before.
7. An item that finds no ride is sent by its timer, whose waits grow, as long as some peer may lack it.
8. Once a version has been heard from a peer, whatever its size, nothing older about that subject is sent or called newer, until the subject is forgotten.
9. With at least one member or listed peer, and no more news, following the deadlines ends with nothing waiting.
10. While there are members, an item is sent only to a member, and never while another member that may lack it has a lower count. A count is how often the item has been sent to that member, on rides and by timers, since the member joined or was last forgotten.
11. Adding or removing a member never changes an item's sends left or its timer.
12. Every waiting item fits in the timers' room that's in force. A change of room is refused just when the room is negative or a waiting item, with its overhead, needs more.
13. A refused change of room leaves everything as it was.
14. Changing the room never sends anything or moves a timer.
15. A program that imports the package can be released.
16. Newer news that takes a waiting item's place never has a later deadline than that item had.
17. A ride to a regular that leaves some member untold never moves the item's timer.

## Other rules
- Suppression retires the whole item, so it takes no more rides either.
- An item that every peer has counts as suppressed once `pack_overdue` comes to it, and no other call retires it for that reason. Timers are taken in the order that they ran out, so a call that returns a packet may leave such an item for the next.
- Newer news that's heard but too large replaces the waiting item with nothing. The subject is then like one whose item has retired, so a smaller payload with that version isn't queued either.
- Our own sends decide which item is least repeated, and peers' repeats break ties.
- Sending an item to a peer doesn't make the peer known to have it. The peer has to say it or acknowledge it.
- Packing may step over the items that its recipient has or that are held back from it, at the cost that README.md gives.
- An acknowledgment that comes before its news is remembered.
- Of items that have been sent equally often and said by as many peers, the largest goes first, and then the oldest.
- A timer's packet starts with the item whose timer ran out first, even if others are less repeated. The rest of it is filled as any packet is.
- If two payloads have the same subject and version, the first is kept.
- Hearing older news from a peer changes nothing, and doesn't hurry the timer.
- A peer that's forgotten or removed still counts toward suppressing the items that it has said, and can't count twice.
- On a ride, a negative room gives an empty packet, and a room over `timer_room` is used in full.
- A timer whose deadline is `MonotonicTime.distant_future()` never runs out. That time never comes, so rule 9 doesn't cover an item whose waits reach it.
- Members are listed in the order that they joined. Adding one again, or removing a peer that isn't one, changes nothing.
- Adding a member keeps what it's known to have. Removing one forgets it as a peer, and forgetting a peer leaves it a member.
- What a peer says or acknowledges counts whether or not it's a member.
- Newer news starts with every count at 0. A send made while there were no members is in nobody's count.
- Only a waiting item passes on a deadline and regulars. One that has retired, or was dropped for news that's too large, passes on neither.
- An item's counts outlast its regulars, so the members that it was sent to before or by its own timer are regulars of the news that replaces it.
- An overdue item that keeps its timer on a ride is still overdue, so `pack_overdue` sends it again at once.
- A held-back item takes no room, loses no send and keeps its timer.
- A timer's recipient is drawn evenly from the members that may lack its item and have the lowest count.
- A member is untold about a subject if it may lack the waiting item and its count is 0.
- With `sends_per_doubling` on and at least one member, newer news is allowed that many sends for each binary digit in the number of members. That's fixed when the news arrives, and an allowance given for the item wins.
- Neither a ride's time nor an item's memory grows with the members that the item has had nothing to do with. Its regulars take memory, but neither a ride nor newer news visits them. Drawing a timer's recipient, listing the untold and removing a member may each visit every member.
- An item that every member has still stands in the way of a smaller room, since a member may join or be forgotten before it retires.
