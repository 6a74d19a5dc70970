# rumors
This package helps a group of peers spread updates by gossip. It holds each piece of news until it can ride on a packet that you're sending anyway, and gives it a packet of its own if no ride comes. It stops after a fixed number of sends, or once enough peers have said the same thing.

The package does no input or output. You pass in the time, and send the packets in your own format.

## A first program
Make a project and add the package to it. DIR is the path of this folder.

```sh
stet new chatter tool empty
cd chatter
stet add DIR gossip/rumors
```

Put this in src/main.stet:

```stet
import gossip/rumors { News, Rumors, Settings }

fn main() {
  // Subjects and peers are Text here, but can be any type that's a Map's key.
  var rumors = Rumors<Text, Text>.new(Settings { allowed_sends: 2 }, Random.below(1 << 62))
  now = Clock.monotonic()

  // Add everyone in the group but yourself.
  for peer in ["ann", "bob"] { rumors.add_member(peer) }

  // A payload is the whole message as it goes on the wire, with its subject and version.
  _ = rumors.queue(News { subject: "door", version: 2, payload: "door 2 open".bytes }, now)
  _ = rumors.hear("ann", News { subject: "lamp", version: 7, payload: "lamp 7 lit".bytes }, now)

  // A packet for Ann has 100 bytes to spare. She already knows about the lamp.
  for news in rumors.pack("ann", 100, now) { Console.print("{news.subject} rides to ann") }

  // No other packet comes along, so the timers send the rest. A real program waits for each deadline.
  while rumors.next_deadline() is some(deadline) {
    while rumors.pack_overdue(now: deadline) is some(packet) {
      for news in packet.news { Console.print("{news.subject} is sent to {packet.recipient}") }
    }
  }
}
```

Then `stet run` prints:

```text
door rides to ann
lamp is sent to bob
door is sent to bob
lamp is sent to bob
```

For a real program, start from demo/member.stet, which is a whole member with a packet format. In this folder, `stet run demo/main.stet` runs fifty of them on a simulated network that loses a tenth of its packets.

## How it works

### News
News has a subject, a version and a payload. You `queue` your own, and `hear` what a peer said. Both calls compare its version with the newest that you've seen, and return `:newer`, `:same` or `:older`.

Newer news becomes an **item** that waits to be sent, in place of any other about its subject. Older news changes nothing, and a repeat never replaces or revives an item. Each packet that carries an item costs it one send, and it **retires** when it has none left. It's also **suppressed**, which retires it early, once `quiet_after` different peers have said it.

A peer is **known to have** an item once you hear it say that version, or `acknowledge` that version or a newer one for it. An acknowledgment may come before the news does, and doesn't count toward `quiet_after`. Any other peer **may lack** the item, even if you've sent it, since packets get lost.

### Members
The **members** are the peers that you've added. While there are any, nobody else is sent news, though you can still report what others say or acknowledge.

A member's **count** for an item is how often it has been sent that item since it joined or was last forgotten. A member is **untold** if it may lack the item and its count is 0.

Members take turns: an item is **held back** from a member while another that may lack it has a lower count. So of twelve packets in a row to one busy member, only the first carries it while others are untold. A held-back item takes no room, loses no send and keeps its timer.

### Rides
When a packet has room to spare, `pack` gives you news to **ride** in it. The payloads and their overhead fit in that room. No item goes in twice, or to a peer that's known to have it.

The least sent items go first. Ties go to the one that the fewest peers have said, then to the largest, and then to the oldest. An item that doesn't fit is passed over for those that do.

### Timers
Each item has a timer, whose **deadline** falls at random in the second half of its wait. The wait starts at `first_wait`. Each send makes the timer **back off**, which starts it again with twice the wait, up to `longest_wait`. The next section has the exceptions.

An item is **overdue** once its deadline has come, and `next_deadline` gives the earliest. At that time, call `pack_overdue` until it returns none. Each packet starts with the item whose timer ran out first, and other items ride in the rest of `timer_room`. Its recipient is drawn from the members that may lack that item and have the lowest count. If every member is known to have an overdue item, it's suppressed instead.

The **timers' peers** are the members. If there are none, give a list of all your peers in their place, as in `pack_overdue(peers, now)`. If that's empty or left out, overdue items just back off. While there are members, the list is ignored.

### News that keeps changing
News that replaces a waiting item starts afresh with its sends, counts and wait. But it takes the old deadline if that's earlier than its own, even if it's already past, so that frequent changes can't put the timer off.

It also has **regulars**, which are the members whose count for the old item was above 0, along with the old item's regulars. A ride to a regular doesn't move the timer if it leaves some member untold, so a busy member can't put the timer off either. An item loses all its regulars when its own timer sends it, and a peer that's forgotten or removed stops being one. Regulars play no part in choosing what rides.

### News that's too large
Every waiting item has to fit in `timer_room` with its overhead, or its timer could never send it. So newer news that needs more fails with `TooLarge`. From `queue`, that changes nothing, and you can try the same version again. From `hear`, the version is still noted as seen, and any older item about its subject is dropped.

When your packet size changes, call `set_timer_room`, which changes that setting and nothing else. It's refused with `RoomTooSmall` just when the room is negative or a waiting item wouldn't fit. A refusal changes nothing, and its `least_room` is the smallest room that would be taken now.

## Calls and settings
| Call | What it does |
|-|-|
| `Rumors.new(settings, seed)` | Starts with no news and no members. Give each member its own seed. |
| `queue(news, now)`, `hear(peer, news, now)` | Report your own news, or a peer's. |
| `acknowledge(peer, subject, version)` | Reports that a peer has a version. |
| `pack(recipient, room, now)` | Returns the news for a ride, and records it as sent. |
| `next_deadline()`, `pack_overdue(now: now)` | Say when a timer runs out, and return its packet. |
| `add_member(peer)` | Makes a peer a member if it isn't one, and keeps what it's known to have. |
| `remove_member(peer)` | Removes a member and forgets it. For anyone else, it changes nothing. |
| `forget_peer(peer)` | Forgets what a peer has and has been sent, for when it restarts. A member stays a member. |
| `forget(subject)` | Drops a subject's item, version and acknowledgments, so any news about it is newer again. |
| `set_timer_room(room)` | Changes `timer_room`. |
| `members()`, `untold(subject)` | List the members, or those that are untold about a waiting item, in the order that they joined. |
| `version`, `freshness`, `sends_left`, `waiting_count`, `timer_room` | Read the state. |

| Setting | Default | What it sets |
|-|-|-|
| `allowed_sends` | 12 | An item's sends. `queue` and `hear` can give an item its own allowance, which wins over this setting and the next. |
| `sends_per_doubling` | off | From 1 to 100 sends for each binary digit in the number of members when the news arrives. It replaces `allowed_sends` if there are any. With 2, that's 4 sends for 3 members, and 20 for 1,000. |
| `quiet_after` | 8 | How many peers suppress an item, including the one that first told you. |
| `item_overhead` | 0 | The bytes that your format adds to each payload. |
| `timer_room` | 1200 | The bytes for news in a timer's packet. |
| `first_wait`, `longest_wait` | 1s, 30s | A timer's shortest and longest waits. |

A setting that's out of range is a compile error or a panic where you build it, and so is a `first_wait` that's over `longest_wait`.

## What to watch for
- **Gossip can miss a member.** If everyone has to hear, compare whole states now and then too. The measured rates are below.
- **It believes what it's told.** Check who sent a packet before you call `hear` or `acknowledge`.
- **Peers that aren't members can suppress an item,** even if every member is untold.
- **With no members, nobody takes turns,** so one busy peer can use up an item's sends.
- **Remove a member that has gone.** It still takes its turns, so an item that has been to everyone else waits for its timer.
- **A member that joins late can miss news** that retired because all the others had it.
- **A member that keeps restarting can take every send.** Each `forget_peer` puts its counts back to 0, so an item can retire with the others untold.
- **Busy members can use up a small allowance.** No send is kept back for the timer. If there are as many of them as an item has sends, each version can retire on rides to them, and the rest depend on them to pass it on.
- **A small item can spend all its sends at once,** by riding in a burst of packets, such as the timers' packets for twelve large items. One short outage would then lose it.
- **`TooLarge` from `hear` means that the news was newer,** so act on it then. It's never passed on, even if you hear it again with a larger room. Nor does a larger room bring back your own refused news, until you queue it again.
- **A smaller room can be refused for as long as large news keeps coming.** The timers use the old room meanwhile, so their packets may be too large for your network. Ask for `least_room`, and try again once the large items have retired. To clear the way sooner, replace them with shorter news, or `forget` their subjects, which drops their versions too.
- **Each subject's version stays in memory until you `forget` it,** so that an echo can't restart a rumor. An acknowledgment of a version that you haven't seen stays until you see it, or forget the subject or the peer.

## How often it misses
These rates are for the demo's group, and other groups will differ. It was run with pings to ride on, with no traffic, and with three members in a busy ring.

For one rumor, the defaults miss fewer than 1 member in 20,000, and 8 sends with a `quiet_after` of 4 miss about 5 in 1,000, whatever the traffic. When all 50 announce at once, the defaults miss fewer than 1 in 15,000: about 1 in 31,000 with pings, 1 in 20,000 with no traffic, and 1 in 16,000 or 17,000 with a busy ring.

## What it costs
With 100,000 items waiting, hearing or sending one takes about 2 µs. Another machine may take several times as long as the figures here.

**Stepping over items can cost far more.** Until it's full, a packet steps over the items that its recipient has or that are held back from it. Every packet pays that again, a timer's as well as a ride's. A held-back item also costs more for each member that's known to have it or has been sent it.

| Case | About |
|-|-|
| One packet, when its recipient has all of 100,000 items | 10 ms |
| One packet, when all 100,000 are held back | 10 to 20 ms |
| The same, when 48 of 50 members have acknowledged them | 110 to 170 ms |
| Hearing 40,000 items from one peer, and replying after each | 13 s |
| Queuing 40,000, with a packet to one busy member after each | 15 s |
| Following the deadlines with Ann and Bob as members, after hearing 50,000 items of 100 bytes from Ann and then 50,000 from Bob | 40 to 55 s |
| The same with half as many items | 9 s |
| The same 100,000, heard from the two in turn | 2 s |

Apart from that, a ride's time and an item's memory grow only with the peers that it has been sent to or that are known to have it. Its regulars take memory too. Sending each of 10,000 items to 12 of 10,000 members takes under 0.1 s. A timer's packet and `untold` do visit every member, in up to 0.1 ms for 10,000, and `remove_member` visits every member and every item. Asking for a smaller room visits every item, in about 0.4 ms for 100,000.

## What's proved
The rules in "How it works" are proved for each call, apart from what the next section lists. So are an item's allowance, whom `untold` lists, and what adding, removing and forgetting do. It's also proved that nothing else suppresses an item, changes its sends, moves its timer or takes a subject back to an older version.

These are proved of whole runs of calls:

- An item is sent exactly as often as it's allowed before it retires, unless it's replaced, suppressed or forgotten.
- Once you've heard a version, whatever its size, nothing older about that subject is sent or called newer, until you forget the subject.
- A peer that has acknowledged a version is never sent that or an older one, until you forget the peer or the subject, or remove that member.
- From when a member is untold, any other peer gets at most one more send of the item than it does. That lasts until the member is known to have it, or either of them is forgotten or removed.
- Once a member has been sent a waiting item, no run of new versions and rides to that member makes the subject's deadline later. That lasts while some member stays untold, no other packet is made, and the first member isn't forgotten or removed.
- Packing never loops forever. If you keep calling `pack_overdue` with the same time, it returns none in the end, and no timer is left overdue. By then it has sent each overdue item that one of the timers' peers may lack.
- If the timers have a peer and no more news comes, following the deadlines ends with nothing waiting.

### Where the proofs stop
- They're checked for subjects and peers that are both Text, both Int or both u16. Those about a whole run of calls, in proved.stet, are only for Text. Your program's release doesn't prove them again for its own types.
- They're about calls that return. The package's own explicit panic is never reached, and its indexes and sums can't fail, apart from the count of items ever queued, which would have to reach 2^56. Stet's libraries aren't proved free of panics here.
- A deadline of `MonotonicTime.distant_future()` never counts as overdue, so an item whose waits reach that far is left waiting for a ride.
- They don't cover the demo, your packet format, or whether a packet arrives.

## What's only tested
- **The draws are even.** Different seeds give different deadlines and recipients, and every bit of a seed matters. It's only proved that the generator starts from your seed.
- **The defaults have the values and miss rates** that are given here.
- **A program that imports the package can be released,** and the first program prints what's shown.
- **News that keeps changing does reach every member,** which depends on the draws. Its deadline is exactly the earlier of the old one and its own draw, where the proofs only give the range.
- **`untold` lists each member once,** in the order that they joined.
- **An early acknowledgment leaves memory** once its news has arrived.
- **Most calls don't visit every item.** That covers queuing, hearing, acknowledging, forgetting a subject, retiring an item, finding the next timer, skipping items that are too large, packing for a peer that isn't a member, and asking for the same room or a larger one. Neither a ride nor newer news visits every member or every regular. The tests only catch a large slowdown, such as an item that costs 100 times what it does in a small backlog.

Random runs of calls are also compared with a plain model, in tests/model.tests.
