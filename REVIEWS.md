# Reviews

## 2027-01-08, at 8ce7865

### Bug: a program that imports the package can't be released
**Input.** Make a project with `stet new user tool`, and delete its sample (src/main.tests, src/rules.stet and test/). Run `stet add DIR gossip/rumors`, as README.md says, put README.md's first example in src/main.stet, and run `stet release`.

**The right answer** is a release in out/. SPEC.md asks for "a package that other programs import", and `stet release` is how a program ships.

**What it did.** It ends with "FAILED: 5 errors. Nothing was built." The first is:

> deps/gossip.rumors/backlog.stet:157:12: error: unproved: This index may be out of range, and `must only panic explicitly` covers it. This is in package `gossip/rumors`. Its author needs to fix it.

The others are the indexes at rumors.stet:495 and 597, and the sums at 754 and 755.

- It also fails with `--fresh --thorough`, after `stet prove deps` has passed, and with the demo as the user's program. One that only calls `new`, `queue` and `pack`, with Int or u16, gets three of the errors.
- It failed before the last ticket too, at 7141c24.
- The user's `stet check`, `run`, `build` and `prove` pass. So do `stet release` and `stet release demo/main.stet` inside this project. So it only shows in an importer's release, and the toolchain may have a part in it.

### For the owner to decide
Each follows the rules as written, but could hurt a user. The settings are the defaults, and Ann is the only member unless it says otherwise.

1. **A smaller room can be kept out for good** (NOTES.md's open question). Hear one item of 1,000 bytes from Bob, and ask for 500 each second. It's refused for 185 s, while the timers spend all 12 sends in packets that are too large for such a network. With a new version each minute, it was still refused after an hour and 362 such packets. README.md's ways out have a price. Shorter news needs a higher version, or it's ignored as a repeat. And after `forget` of door 5, door 4 from Bob was called newer and sent to Ann.
2. **The timers pay for stepping over items too.** With Ann and Bob as members, hear 50,000 items of 50 bytes from Ann, queue 50,000 of 700 bytes, and follow the deadlines. That takes 89 s, and half as many take 26 s. If Ann's items have 700 bytes too, it takes under 4 s, for twice the packets. README.md's examples are only of rides. Its 20 ms for 100,000 held-back items is also 50 to 70 ms when 48 of 50 members have acknowledged them.
3. **A small item can spend all its sends in one instant.** Queue door with 10 bytes, and 12 items of 700. At 1 s, door rides in all 12 of the timers' packets and retires, while the others have 11 sends left. One short outage would lose it. The ticket's first case needs riders to repeat like this.
4. **A member that keeps restarting can take every send.** With Ann and Bob as members, queue door, and 12 times forget Ann and pack for her. Door retires with Bob untold.
5. **Peers that aren't members can silence an item.** Once 8 of them have said door, it retires with Ann untold.

### What else was tried
No call gave a wrong answer or panicked. These were run from a separate project that imports the package.
- 900,000 random calls, against a new model written from the rules. They had many ties, changes of room and members, early acknowledgments, lists with repeated peers, and a clock that sometimes went back.
- Rooms from the least Int to the largest, a room that an item just fits or misses, the largest overhead and version, empty payloads, waits of 1 µs and of forever, negative and huge seeds, and tuples and records as subjects and peers.
- Draining 20,000 items to 2, 3 and 50 members, by rides and by timers, with acknowledgments, or a join, a restart or a change of room midway. Also a million items, and 10,000 members.
- README.md's example, and the demo in this project.
