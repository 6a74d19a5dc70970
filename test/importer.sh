#!/bin/sh
# Releases programs that import the package, each in a new project of its own, as a user would.
# A release or a proof inside this project doesn't show that those pass.
set -eu

package=$PWD
projects=$(mktemp -d)
trap 'rm -rf "$projects"' EXIT

# Makes a project with the package added as the README says, and goes into it.
new_importer() {
  cd "$projects"
  stet new "$1" tool empty
  cd "$1"
  stet add "$package" gossip/rumors
}

new_importer readme
awk '/^```/ { fences++; next } fences == 1' "$package/README.md" > src/main.stet
stet release
out/main > printed.txt
cat printed.txt
test "$(wc -l < printed.txt)" -eq 4
test "$(head -n 1 printed.txt)" = "door rides to ann"

new_importer demo
for file in "$package"/demo/*.stet; do
  sed 's|^import rumors|import gossip/rumors|' "$file" > "src/$(basename "$file")"
done
stet release
out/main
