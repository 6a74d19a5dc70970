# Notes

## Open questions about the spec
There are none.

## Rules that must always hold
README.md explains the words that these use.

1. Newer news replaces older news and starts afresh. Once a version has been queued, or heard at any size, nothing older about its subject is sent or called newer, and a repeat never displaces or revives it. That lasts until the subject is forgotten, even if the item retires.
2. A packet is never over its size limit.
3. An item is sent exactly as many times as it's allowed, unless it's replaced, forgotten or suppressed first. It's suppressed when enough different peers have said it, or when it's overdue and the timers have peers that are all known to have it, and not before.
4. Nobody is sent what they're known to have. While there are members, an item is sent only to a member, and never while another member that may lack it has a lower count.
5. A packet takes the least repeated items first, and leaves out nothing that would still fit, unless rule 4 keeps it from the recipient.
6. An item that finds no ride is sent by its timer, whose waits grow, as long as one of the timers' peers may lack it. If the timers have a peer and no more news comes, following the deadlines ends with nothing waiting.
7. Only packing can put off a waiting subject's deadline. Newer news never has a later deadline than the item whose place it takes, and a ride to a regular that leaves some member untold never moves the timer. Adding or removing a member never changes an item's timer or its sends left.
8. Every waiting item fits in the timers' room that's in force. A change of room is refused just when the room is negative or a waiting item, with its overhead, needs more. A refusal changes nothing, and a change that's made sends nothing and moves no timer.
9. A program that imports the package can be released.

## Other rules
- If two payloads have the same subject and version, the second is a repeat, even if the first was heard and was too large to keep.
- A peer that's forgotten or removed still counts toward suppressing the items that it has said, and can't count twice.
- On a ride, a negative room gives an empty packet, and a room over `timer_room` is used in full.
- `pack_overdue` takes the timers in the order that they ran out, and stops at its first packet. So an overdue item that every peer has may not retire until a later call.
- Only a waiting item passes on a deadline and regulars. One that has retired, or was dropped for heard news that's too large, passes on neither.
- An item's counts outlast its regulars, so the members that it was sent to before or by its own timer are regulars of the news that replaces it.
- An overdue item that keeps its timer on a ride is still overdue, so `pack_overdue` sends it again at once.
- An item that every member has still stands in the way of a smaller room, since a member may join or be forgotten before it retires.
