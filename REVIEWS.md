# Reviews

## 2027-01-08, at 8ce7865

### Bug: a program that imports the package can't be released
**Input.** Make a project with `stet new user tool`, and delete its sample (src/main.tests, src/rules.stet and test/). Run `stet add DIR gossip/rumors`, as README.md says, put README.md's first example in src/main.stet, and run `stet release`.

**The right answer** is a release in out/. SPEC.md asks for "a package that other programs import", and `stet release` is how a program ships.

**What it did.** It ends with "FAILED: 5 errors. Nothing was built." The first is:

> deps/gossip.rumors/backlog.stet:157:12: error: unproved: This index may be out of range, and `must only panic explicitly` covers it. This is in package `gossip/rumors`. Its author needs to fix it.

The others are the indexes at rumors.stet:495 and 597, and the sums at 754 and 755.

- It also fails with `--fresh --thorough`, after `stet prove deps` has passed, and with the demo as the user's program. One that only calls `new`, `queue` and `pack`, with Int or u16, gets three of the errors.
- It failed before the last ticket too, at 7141c24.
- The user's `stet check`, `run`, `build` and `prove` pass. So do `stet release` and `stet release demo/main.stet` inside this project. So it only shows in an importer's release, and the toolchain may have a part in it.

### For the owner to decide
Each follows the rules as written, but could hurt a user. The settings are the defaults, and Ann is the only member unless it says otherwise.

1. **A smaller room can be kept out for good** (NOTES.md's open question). Hear one item of 1,000 bytes from Bob, and ask for 500 each second. It's refused for 185 s, while the timers spend all 12 sends in packets that are too large for such a network. With a new version each minute, it was still refused after an hour and 362 such packets. README.md's ways out have a price. Shorter news needs a higher version, or it's ignored as a repeat. And after `forget` of door 5, door 4 from Bob was called newer and sent to Ann.
2. **The timers pay for stepping over items too.** With Ann and Bob as members, hear 50,000 items of 50 bytes from Ann, queue 50,000 of 700 bytes, and follow the deadlines. That takes 89 s, and half as many take 26 s. If Ann's items have 700 bytes too, it takes under 4 s, for twice the packets. README.md's examples are only of rides. Its 20 ms for 100,000 held-back items is also 50 to 70 ms when 48 of 50 members have acknowledged them.
3. **A small item can spend all its sends in one instant.** Queue door with 10 bytes, and 12 items of 700. At 1 s, door rides in all 12 of the timers' packets and retires, while the others have 11 sends left. One short outage would lose it. The ticket's first case needs riders to repeat like this.
4. **A member that keeps restarting can take every send.** With Ann and Bob as members, queue door, and 12 times forget Ann and pack for her. Door retires with Bob untold.
5. **Peers that aren't members can silence an item.** Once 8 of them have said door, it retires with Ann untold.

### What else was tried
No call gave a wrong answer or panicked. These were run from a separate project that imports the package.
- 900,000 random calls, against a new model written from the rules. They had many ties, changes of room and members, early acknowledgments, lists with repeated peers, and a clock that sometimes went back.
- Rooms from the least Int to the largest, a room that an item just fits or misses, the largest overhead and version, empty payloads, waits of 1 µs and of forever, negative and huge seeds, and tuples and records as subjects and peers.
- Draining 20,000 items to 2, 3 and 50 members, by rides and by timers, with acknowledgments, or a join, a restart or a change of room midway. Also a million items, and 10,000 members.
- README.md's example, and the demo in this project.

## 2027-01-08, at 86a3e2d

No new bug. The one above is still there: an importer's `stet release` ends with 5 errors.

### For the owner to decide
The settings are the defaults. The first two follow from README.md's rule that newer news starts with a timer at `first_wait` and every count at 0. Nothing warns of what that does to a subject that keeps changing.

1. **A subject that changes more than twice a second is never sent by a timer.** With Ann as the only member, queue a new version of door every 400 ms, and follow the deadlines. After an hour and 9,000 versions, nothing has been sent. Heard news isn't passed on either. In the demo's group with no traffic, none of the other 49 heard anything in 10 minutes. It does go out once the changes stop, and with a `first_wait` of 300 ms every version was sent. SPEC.md lets an item be replaced first, but it asks only for "a fresh count", and says that items with no ride get a timer. Should newer news be able to put that timer off for good?
2. **One busy member can take every send of a subject that changes each second.** With Ann, Bob and Cy as members, queue a new version each second, pack for Ann after each, and follow the deadlines. In an hour Ann was sent 3,600 versions, and Bob and Cy none. With no packets to Ann, each got about 1,200. Members take turns to prevent just this, but the turns start again with each version. Bob and Cy would depend on Ann to pass it on.
3. **Stepping over can cost the timers minutes even when the items are all one size,** which adds to point 2 of the last review. With Ann and Bob as members, hear 50,000 items of 100 bytes from Ann, then 50,000 others from Bob, and follow the deadlines. That takes 45 s, and twice as many take 235 s. Heard from the two in turn, the same items take 2.4 s and 6 s, for as many packets. NOTES.md allows stepping over.
4. **The miss rate is a little over README.md's when everyone has news at once.** When all 50 of the demo's members announce together, the defaults miss about 1 in 18,000 with no traffic or a busy ring (543 and 550 of 9,800,000). README.md says fewer than 1 in 20,000, and doesn't say that it's for one rumor. For one, that held on 60,000 new seeds with each kind of traffic, at 1 in 26,000 or fewer.

### What else was tried
These were run from a separate project that imports the package. No call gave a wrong answer or panicked.
- Subjects and peers of types that the proofs leave out: optionals, Bools, variants, an empty record, byte lists, arrays, i128 and odd text, with members and with a list. Every item had exactly its sends.
- Four cores queuing and packing through one locked `Rumors`, and changing a copy of one.
- The same random calls, with versions near the largest and seeds over 64 bits, from a native program and from Python. The answers matched. It also builds for JavaScript and Wasm, but those weren't run.
- Times for draining 100,000 items of three sizes to groups of 1 to 50, for removing 10,000 members, and for one item with 10,000 early acknowledgments, 30,000 sends or 100,000 speakers.
- README.md's example of changing the room. Reading `Settings` straight from JSON is refused by the compiler, since its waits are Durations.
