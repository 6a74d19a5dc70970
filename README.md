# rumors
Holds news until it can ride on a packet that you're sending anyway, as the members of a gossiping group do. Each item is sent a limited number of times, the least repeated go first, and an item goes quiet once enough peers have said it. One that finds no ride gets a packet of its own from a timer that backs off.

The package does no input or output. You pass in the time and send the packets, in your own format.

## Using it
Add this folder to your program with `stet add DIR gossip/rumors`.

```stet
import gossip/rumors { News, Rumors, Settings }

fn main() {
  // Subjects and peers are Text here, but can be any type that's a Map's key.
  var rumors = Rumors<Text, Text>.new(Settings { allowed_sends: 2 }, Random.below(1 << 62))
  now = Clock.monotonic()

  // A payload is the whole message as it goes on the wire, with its subject and version.
  _ = rumors.queue(News { subject: "door", version: 2, payload: "door 2 open".bytes }, now)
  _ = rumors.hear("ann", News { subject: "lamp", version: 7, payload: "lamp 7 lit".bytes }, now)

  // A packet for Ann has 100 bytes to spare. She already knows about the lamp.
  for news in rumors.pack("ann", 100, now) { Console.print("{news.subject} rides to ann") }

  // No other packet comes along, so the timers send the rest. A real program waits for each deadline.
  while rumors.next_deadline() is some(deadline) {
    while rumors.pack_overdue(["ann", "bob"], deadline) is some(packet) {
      for news in packet.news { Console.print("{news.subject} is sent to {packet.recipient}") }
    }
  }
}
```

demo/member.stet is a whole member of a group, with a packet format, to start from. `stet run demo/main.stet` runs fifty of them on a simulated network that loses packets.

| Call | What it does |
|-|-|
| `queue(news, now)` | Queues your own news if it's newer, and returns `:newer`, `:same` or `:older`. |
| `hear(peer, news, now)` | Does the same for what a peer said, and notes that the peer has it and has repeated it. |
| `acknowledge(peer, subject, version)` | Notes that a peer has the waiting item, without counting a repeat. |
| `pack(recipient, room, now)` | Returns the news to attach to a packet with `room` bytes to spare, and counts it as sent. |
| `next_deadline()` | Says when to call `pack_overdue` next. |
| `pack_overdue(peers, now)` | Returns a packet and its recipient if a timer has run out. Call it until it returns none. |
| `forget_peer(peer)` | Forgets what a peer is known to have, for when it restarts. |
| `forget(subject)` | Drops a subject's item and its version. |
| `version`, `freshness`, `sends_left`, `waiting_count` | Read the state. |

| Setting | Default | Meaning |
|-|-|-|
| `allowed_sends` | 12 | How often an item is sent, on rides and by timers together. `queue` and `hear` can override it for an item, as when the group has grown. |
| `quiet_after` | 8 | How many different peers have to say an item to suppress it, including the one that first told you. |
| `item_overhead` | 0 | The bytes that your format adds to each payload. |
| `timer_room` | 1200 | The room for news in a timer's packet. `queue` and `hear` fail with `TooLarge` for newer news that needs more. |
| `first_wait`, `longest_wait` | 1s, 30s | A timer runs out at random in the second half of its wait. The wait doubles each time the item is sent or the timer runs out. |

## What to watch for
- **Gossip can miss a member.** In the demo's group, the defaults miss fewer than 1 in 10,000, and 8 sends with a `quiet_after` of 4 miss about 6 in 1,000. If everyone has to hear, compare whole states now and then too.
- **Sending an item doesn't mean that it arrived,** so one busy link can use up all of its sends. Call `acknowledge` when you learn that a packet arrived, or straight after `pack` on a reliable link.
- **Each subject's version is kept until you `forget` it,** so that an echo can't restart a rumor. So is an item that all your peers have, if they're too few to suppress it. Its timer keeps running, and sends nothing.
- **It believes what it's told.** Check who sent a packet before you call `hear`.

With 100,000 items waiting, hearing or sending one takes about 2 µs. Packing also steps over the items that the recipient has, which takes about 10 ms if it has all of them.

## What's proved
- Newer news replaces older and starts with all of its sends. Older, repeated or refused news displaces nothing, and a subject's version never goes down unless you `forget` it.
- A packet's payloads and their overhead fit in its room. It has only the newest versions, none twice, and nothing that the recipient is known to have.
- Each packet that carries an item costs it exactly one send, and it waits until it has none left, unless it's replaced, suppressed or forgotten.
- `pack` leaves out an item that the recipient may lack only if it doesn't fit beside the packet's items that had been sent no more often.
- An item is suppressed exactly when `quiet_after` different peers have said it.
- `pack_overdue` sends nothing until a timer has run out, and returns none only if all the peers are known to have every overdue item.
- `pack` and `pack_overdue` always come to an end.

The proofs are checked for subjects and peers that are both Text, both Int or both u16.

These are only tested, mostly by comparing random runs of calls with a plain model: the order of items that have been sent equally often, which items a timer's packet picks, and how the waits grow over an item's life. The defaults' reach was measured by simulation. Settings are checked where you build them, and one that's out of range is an error or a panic, as is a `first_wait` that's over `longest_wait`.
