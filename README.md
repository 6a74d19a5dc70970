# rumors
Holds news until it can ride on a packet that you're sending anyway, as the members of a gossiping group do. Each item is sent a limited number of times, shared among the members. The least repeated go first, and an item goes quiet once enough peers have said it. One that finds no ride gets a packet of its own from a timer that backs off, or retires if every member has it by then.

The package does no input or output. You pass in the time and send the packets, in your own format.

## Using it
Add this folder to your program with `stet add DIR gossip/rumors`.

```stet
import gossip/rumors { News, Rumors, Settings }

fn main() {
  // Subjects and peers are Text here, but can be any type that's a Map's key.
  var rumors = Rumors<Text, Text>.new(Settings { allowed_sends: 2 }, Random.below(1 << 62))
  now = Clock.monotonic()

  // Add everyone in the group but yourself.
  for peer in ["ann", "bob"] { rumors.add_member(peer) }

  // A payload is the whole message as it goes on the wire, with its subject and version.
  _ = rumors.queue(News { subject: "door", version: 2, payload: "door 2 open".bytes }, now)
  _ = rumors.hear("ann", News { subject: "lamp", version: 7, payload: "lamp 7 lit".bytes }, now)

  // A packet for Ann has 100 bytes to spare. She already knows about the lamp.
  for news in rumors.pack("ann", 100, now) { Console.print("{news.subject} rides to ann") }

  // No other packet comes along, so the timers send the rest. A real program waits for each deadline.
  while rumors.next_deadline() is some(deadline) {
    while rumors.pack_overdue(now: deadline) is some(packet) {
      for news in packet.news { Console.print("{news.subject} is sent to {packet.recipient}") }
    }
  }
}
```

demo/member.stet is a whole member of a group, with a packet format, to start from. `stet run demo/main.stet` runs fifty of them on a simulated network that loses packets: with pings to ride on, with no traffic, and with three of them in a busy ring.

| Call | What it does |
|-|-|
| `add_member(peer)` | Makes a peer a member, if it isn't one, and keeps what it's known to have. |
| `remove_member(peer)` | Removes a member, and forgets it as `forget_peer` does. For anyone else it changes nothing. |
| `queue(news, now)` | Queues your own news if it's newer, and returns `:newer`, `:same` or `:older`. |
| `hear(peer, news, now)` | Does the same for what a peer said, and notes that the peer has it and has repeated it. Newer news counts as seen even if it's too large. |
| `acknowledge(peer, subject, version)` | Notes that a peer has that version, without counting a repeat. It isn't sent that or an older one, even if the news only reaches you later. |
| `pack(recipient, room, now)` | Returns the news to attach to a packet with `room` bytes to spare, and counts it as sent. |
| `next_deadline()` | Says when to call `pack_overdue` next. |
| `pack_overdue(now: now)` | Returns a packet and its recipient if a timer has run out, and retires overdue items that every member has. Call it until it returns none. |
| `set_timer_room(room)` | Changes the room for news in a timer's packet, or fails with `RoomTooSmall` and changes nothing. |
| `forget_peer(peer)` | Forgets what a peer is known to have and has been sent, for when it restarts. A member stays a member, but not a regular. |
| `forget(subject)` | Drops a subject's item, its version and its acknowledgments. |
| `members()` | Lists the members, in the order that they joined. |
| `untold(subject)` | Lists those of them that may lack the subject's item and whose count is 0. If no item is waiting, there are none. |
| `version`, `freshness`, `sends_left`, `waiting_count`, `timer_room` | Read the state. |

| Setting | Default | Meaning |
|-|-|-|
| `allowed_sends` | 12 | How often an item is sent, on rides and by timers together. `queue` and `hear` can give an item its own allowance, which wins over this setting and the next. |
| `sends_per_doubling` | off | From 1 to 100. While there are members, news is allowed this many sends for each binary digit in their number, in place of `allowed_sends`. With 2, that's 4 sends for 3 members, 12 for 49 and 20 for 1,000. It's fixed when the news arrives. |
| `quiet_after` | 8 | How many different peers have to say an item to suppress it, including the one that first told you. |
| `item_overhead` | 0 | The bytes that your format adds to each payload. |
| `timer_room` | 1200 | The room for news in a timer's packet. `queue` and `hear` fail with `TooLarge` for newer news that needs more. `set_timer_room` changes it later. |
| `first_wait`, `longest_wait` | 1s, 30s | A timer runs out at random in the second half of its wait. The wait doubles each time the item is sent or the timer runs out. "News that keeps changing", below, has the exceptions. |

## Members
While there are members, a packet to anyone else is empty. What such a peer says or acknowledges still counts.

**Members take turns.** Each item has a count for each member, of how often it has been sent there, on rides and by timers together. It's held back from a member while another that may lack it has a lower count. A held-back item takes no room, loses no send and keeps its timer. So of twelve packets to one busy member, only the first carries it, and the other sends are kept for the rest of the group.

- A timer's recipient is drawn evenly from the members that may lack its item and have the lowest count.
- A member that has said or acknowledged an item holds nobody back. Sending it to a member doesn't count as that, since the packet may be lost.
- Newer news starts with every count at 0. A member's counts are 0 when it joins and when it's forgotten, so it then gets an item's sends until it has caught up.

**With no members,** nobody takes turns. An item rides to any peer that may lack it, so one busy link can use up its sends. The timers then need a list of all your peers, as in `pack_overdue(peers, now)`. With no list or an empty one, they retire nothing and back off. While there are members, the list is ignored.

## News that keeps changing
When newer news replaces a waiting item, its wait, sends and counts start afresh. But it takes the old item's deadline if that's earlier than its own, even if it's already past. So a timer still runs out, however often the subject changes.

It also has **regulars:** the old item's regulars, and the members whose count for the old item was above 0. Other news has none. They stop a busy member's rides from putting off the timer that would tell the rest.

- A ride to a regular leaves the item's wait and deadline alone, if some member is still untold after it. It costs a send and adds to the count as usual. Going in another item's timer packet is a ride too.
- Every other send backs the timer off, so rides to ever new members still spare you timer packets.
- An item loses all its regulars when its own timer sends it. A peer that's forgotten or removed stops being one.
- Regulars play no part in what's packed, in who is untold or in a timer's draw.

## Changing the room
When your packet size changes, give the timers a new room. `timer_room()` reads the one that's in force.

```stet
rumors.set_timer_room(packet_size - header_size) catch refusal {
  Log.line("the room is still {rumors.timer_room()}, and can't go below {refusal.least_room}")
}
```

If the call returns, the change is made, as it always is for the same room or a larger one. The timers then fill their packets by the new room, and newer news is judged too large by it, whether it's queued or heard. Nothing is sent, no timer moves, and all else stays as it was. A ride still uses the room that you give `pack`.

**A room is refused if it's negative, or if a waiting item wouldn't fit in it** with its overhead, since its timer could never send it. The call then fails with `RoomTooSmall`, and changes nothing. The refusal's `least_room` is the smallest room that would be taken now.

After a refusal, the old room is still in force, so the timers' packets may be too large for your network, and more large news can come in. You can ask for `least_room` meanwhile, and ask again once the large items have retired. To clear the way sooner, replace them with shorter news, or `forget` their subjects, which drops their versions too.

**A larger room doesn't bring back news that was refused.** You can queue your own again with the same version. Heard news has already counted as seen, so hearing that version again is a repeat, and queues nothing.

## What to watch for
- **Gossip can miss a member.** For one rumor in the demo's group, the defaults miss fewer than 1 in 20,000, and 8 sends with a `quiet_after` of 4 miss about 5 in 1,000. That's so with pings, with no traffic, and from inside a busy ring. When all 50 announce at once, the defaults miss fewer than 1 in 15,000: about 1 in 31,000 with pings, 1 in 20,000 with no traffic, and 1 in 16,000 or 17,000 with a busy ring. If everyone has to hear, compare whole states now and then too.
- **Remove a member that has gone.** It still takes its turns, and if you send it no packets, an item that has been to everyone else waits for its timer.
- **A member that keeps restarting can take every send.** Each `forget_peer` puts its counts back to 0, so an item can retire with the others untold.
- **A small item can spend all its sends at once,** by riding in a burst of packets, such as the timers' packets for twelve large items. One short outage would then lose it.
- **Busy members can use up a small allowance.** If there are as many of them as an item has sends, each version can retire on rides to them before its timer runs out. The rest then depend on those members to pass it on.
- **Peers that aren't members can suppress an item.** Once `quiet_after` of them have said it, it retires, even if every member is untold.
- **A smaller room can be refused for as long as large news keeps coming,** since a waiting item has to fit in it. The timers use the old room meanwhile.
- **A member that joins late can miss news.** If an item's timer has run out and every member is known to have it, it's suppressed and retires unsent. Until then it can still go to a newcomer.
- **`TooLarge` from `hear` means that the news was newer,** so act on it then. It's never passed on, but its version counts as seen, and any older item about its subject is dropped. `TooLarge` from `queue` changes nothing, so you can shorten your news and try the same version again.
- **Each subject's version is kept until you `forget` it,** so that an echo can't restart a rumor. An acknowledgment of a version that you haven't seen is kept until you see it, or forget the subject or the peer.
- **It believes what it's told.** Check who sent a packet before you call `hear` or `acknowledge`.

## What it costs
With 100,000 items waiting, hearing or sending one takes about 2 µs.

**Stepping over items can cost far more.** Until it's full, a packet steps over the items that its recipient has or that are held back from it. That's paid again for each packet, a timer's as well as a ride's, so it grows with the number of those items times the number of packets. A held-back item also costs more for each member that's known to have it or has been sent it.

| Case | About |
|-|-|
| One packet, when its recipient has all of 100,000 items | 10 ms |
| One packet, when all 100,000 are held back | 10 to 20 ms |
| The same, when 48 of 50 members have acknowledged them | 110 to 170 ms |
| Hearing 40,000 items from one peer, and replying after each | 13 s |
| Queuing 40,000, with a packet to one busy member after each | 15 s |
| Following the deadlines with Ann and Bob as members, after hearing 50,000 items of 100 bytes from Ann and then 50,000 from Bob | 40 to 55 s |
| The same with half as many items | 9 s |
| The same 100,000, heard from the two in turn | 2 s |

Another machine may take several times as long. slow/stepping_over.stet prints the times for held-back items and for the deadlines.

Apart from that, a ride's time and an item's memory grow only with the peers that it has been sent to or that are known to have it. Its regulars take memory too. Sending each of 10,000 items to 12 of 10,000 members takes under 0.1 s. A timer's packet and `untold` do visit every member, in up to 0.1 ms for 10,000, and `remove_member` visits every member and every item. Asking for a smaller room visits every item, in about 0.4 ms for 100,000.

## What's proved
Here the timers' peers are the members, or the list that you give `pack_overdue` if there are none. An item is overdue once its timer has run out.

**News**
- Newer news replaces older, and starts with every count at 0, a wait of `first_wait`, and all of the sends that its own allowance or the settings give it. Older or repeated news displaces nothing, and nor does news that `queue` refuses. A subject's version never goes down unless you `forget` it.
- Once you've heard a version, whatever its size, nothing older about that subject is sent or called newer, until you forget the subject. If `hear` refuses it, nothing about the subject waits until a higher version comes.
- Each packet that carries an item costs it exactly one send, and it waits until it has none left, unless it's replaced, suppressed or forgotten.
- An item is suppressed in just two ways: when `quiet_after` different peers have said it, and when `pack_overdue` finds it overdue and known to every one of at least one peer.
- Without newer news, no call revives an item, gives it back a send or shortens its wait. After `forget`, any news about that subject counts as newer.

**Members**
- While there are members, an item is sent only to a member, and never while another member that may lack it has a lower count. That covers rides, a timer's own item and those that ride with it.
- Each send to a member adds one to that count and to no other. An item keeps counts only for members that it has been sent to, and a member's counts are 0 when it joins or is forgotten.
- Counting from when a member is untold, any other peer gets at most one more send of the item than that member does. That lasts until the member is known to have it, or either of them is forgotten or removed.
- Adding or removing a member never changes an item's sends left or its timer. Adding one keeps what it's known to have, and removing one forgets it as a peer. The members stay in the order that they joined, and no other call changes them.
- `untold` gives just the members that may lack the waiting item and have a count of 0.

**Packets**
- A packet's payloads and their overhead fit in its room. It has only the newest versions, none twice, and nothing that the recipient is known to have.
- A peer that has acknowledged a version is never sent that or an older one, whether the acknowledgment or the news came first, until you forget the peer or the subject, or remove that member.
- `pack` puts the least sent items first. Ties go to the one that the fewest peers have said, then to the largest, and then to the oldest. It leaves out an item that the recipient may lack only if the rules for members forbid it, or it doesn't fit beside the packet's items that go before it.
- A timer's packet starts with the item whose timer ran out first, of those that some peer may lack. The rest of it is filled as `pack` would fill it.

**Timers**
- A timer runs out in the second half of its wait, or at the deadline of the item that its news replaced, if that's earlier. So newer news never has a later deadline than the waiting item whose place it takes.
- A ride to a regular that leaves some member untold never moves the item's timer, whether it's from `pack` or in another item's timer packet.
- At every other send, the item's timer starts again with twice the wait, up to `longest_wait`. So does an overdue timer when `pack_overdue` has no peers. Nothing else moves a timer. The wait doesn't stop an item from riding, even in other timers' packets, so all of its sends can go at once.
- Newer news has just the regulars that are described above. It loses them all when its own timer sends it, and one when that peer is forgotten or removed. Nothing else changes them.
- Once a member has been sent a waiting item, no run of new versions and rides to that member makes the subject's deadline later. That lasts while some member stays untold, no other packet is made, and the member isn't forgotten or removed.
- `next_deadline` is the earliest of all the timers, and `pack_overdue` sends nothing before it.
- `pack` and `pack_overdue` never loop forever. If you keep calling `pack_overdue` with the same time, it returns none in the end, and no timer is left overdue. By then each overdue item that some peer may lack has been sent to at least one of them. The other overdue items have retired, unless there are no peers.
- With at least one peer and no more news, calling `pack_overdue` at each deadline ends with nothing waiting.
- `new` starts its random generator from your seed. A seed that doesn't fit in a u64 is first reduced to one.

**The timers' room**
- A change is refused just when the room is negative or a waiting item needs more. A refusal leaves everything as it was, and gives the least room that would be taken.
- A change that's made sets the room and nothing else, so it sends nothing and moves no timer. No other call changes a setting.
- Newer news is too large just when it needs more than the room that's in force, and its refusal gives that room. Every waiting item fits in that room, and all of the above holds however often it changes.

**Where the proofs stop**
- They're checked for subjects and peers that are both Text, both Int or both u16. Those about a whole run of calls, in proved.stet, are only for Text. Your program's release doesn't prove them again for its own types.
- They're about calls that return. The package's own explicit panic is never reached, and its indexes and sums can't fail, apart from the count of items ever queued, which would have to reach 2^56. Stet's libraries aren't proved free of panics here.
- A deadline of `MonotonicTime.distant_future()` never counts as overdue, so an item whose waits reach that far is left waiting for a ride.
- They don't cover the demo, your packet format, or whether a packet arrives.

## What's only tested
- **Randomness:** that different seeds give different deadlines and recipients, that every bit of a seed counts, and that the draws are even.
- **The defaults:** their values, and how many members they miss. test/reach.stet repeats that measure for one rumor, and slow/reach_at_once.stet for 50 at once. Both use the demo's group of 50, which loses a tenth of its packets. Other groups will differ.
- **Releasing:** that a program which imports the package can be released. test/importer.sh releases this page's first example, the demo, and a program that makes every call with several types.
- **News that keeps changing:** that it does reach every member, which depends on the timers' draws. Also that its deadline is exactly the earlier of the old one and its own draw.
- **Order:** that `untold` lists each member once, in the order that they joined.
- **Memory:** that an early acknowledgment is dropped once its news has arrived.
- **Speed:** that a nearly full packet skips the items that are too large, and that queuing, hearing, acknowledging, forgetting a subject, retiring an item and finding the next timer don't visit every item. Nor does a packet to a peer that isn't a member, or asking for the same room or a larger one, and a ride doesn't visit every member. Neither a ride nor newer news visits every regular. tests/large.tests runs out of time if one does. test/large_backlog.stet prints the times for 100,000 items, and fails only if an item costs 100 times what it does in a small backlog.

Random runs of calls are also compared with a plain model, in tests/model.tests.

Settings are checked where you build them, at run time if need be. One that's out of range is an error or a panic, as is a `first_wait` that's over `longest_wait`.
