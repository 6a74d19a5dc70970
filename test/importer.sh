#!/bin/sh
# Releases programs that import the package, each in a new project of its own, as a user would.
# A release or a proof inside this project doesn't show that those pass.
set -eu

package=$PWD
projects=$(mktemp -d)
trap 'rm -rf "$projects"' EXIT

# Makes a project with the package added as the README says, and goes into it.
new_importer() {
  cd "$projects"
  stet new "$1" tool empty
  cd "$1"
  stet add "$package" gossip/rumors
}

# None of these programs has claims of its own, so its release should have nothing to prove.
release() {
  stet release > release.txt 2>&1 || { cat release.txt; exit 1; }
  if grep "^Proved .* claim" release.txt; then exit 1; fi
}

# An importer's release rejects an index or a sum that's only shown to be safe by the package's
# claims. This finds one even in a call that none of the programs below makes.
stet check -v rumors.stet > "$projects/guards.txt" 2>&1
if grep "left to the prover of claims" "$projects/guards.txt"; then exit 1; fi

# It would have to prove a `proved require` again, and every claim that that rests on, for its own
# types. The prover doesn't find those proofs for all types.
if grep -n "^ *proved require" ./*.stet ./*/*.stet; then exit 1; fi

# Prints the README's block of code in this language.
readme_block() {
  awk -v fence='```'"$1" '/^```/ { is_inside = ($0 == fence); next } is_inside' "$package/README.md"
}

cd "$projects"
eval "$(readme_block sh | sed 's/DIR/"$package"/')"
readme_block stet > src/main.stet
readme_block text > "$projects/expected.txt"
stet run | diff "$projects/expected.txt" -
release
out/main > printed.txt
diff "$projects/expected.txt" printed.txt

new_importer demo
for file in "$package"/demo/*.stet; do
  sed 's|^import rumors|import gossip/rumors|' "$file" > "src/$(basename "$file")"
done
release
out/main

# A release only checks the calls that its program makes, for the types that it gives them.
new_importer every_call
cat > src/main.stet <<'END'
import gossip/rumors { News, Rumors, Settings }

data Address { host: Text, port: u16 }
type Topic = lights | door(Int)

fn make_every_call<Subject: Key + Copy + Owned, Peer: Key + Copy + Owned>(
  subject: Subject,
  peer: Peer,
) {
  var rumors = Rumors<Subject, Peer>.new(Settings { sends_per_doubling: 3 }, 1)
  now = Clock.monotonic()
  rumors.add_member(peer)
  _ = rumors.hear(peer, News { subject, version: 1, payload: [] }, now)
  _ = rumors.queue(News { subject, version: 2, payload: [] }, now)
  rumors.set_timer_room(rumors.timer_room() / 2)
  _ = (rumors.members(), rumors.untold(subject), rumors.waiting_count())
  _ = (rumors.version(subject), rumors.freshness(subject, 2), rumors.next_deadline())
  _ = rumors.pack(peer, 100, now)
  _ = rumors.pack_overdue([peer], now + 1m)
  Console.print("{rumors.sends_left(subject)} send left")
  rumors.acknowledge(peer, subject, 2)
  rumors.forget_peer(peer)
  rumors.remove_member(peer)
  rumors.forget(subject)
}

fn main() {
  make_every_call(1, 2)
  make_every_call(Topic.door(1), Address { host: "ann", port: 7 })
  make_every_call<(Text, Int?), List<u8>>(("door", none), [1, 2])
  make_every_call<[u8; 4], [u8; 32]>([0; 4], [0; 32])
}
END
release
test "$(out/main | grep -c '^1 send left$')" -eq 4
