#!/bin/sh
# Releases a program that imports the package, as a user would. That proves the claims that rule out
# a panic again, without proofs/found/, so a proof that only just passes here can fail there.
set -e

package=$(pwd)
work=$(mktemp -d)
trap 'rm -rf "$work"' EXIT
cd "$work"
stet new game tool empty > /dev/null
cd game
rm -f src/main.tests
cat > src/main.stet <<'END'
import city/drawsort { DrawCall, Key, Sorter }

fn main() {
  var sorter = Sorter()
  var calls = [DrawCall { key: Key(1, 40), id: 0 }, DrawCall { key: Key(0, 7), id: 1 }]
  sorter.sort(edit calls)
  Console.print("{calls[0].id} {calls[1].id}")

  sorter.sort_and_batch(edit calls)
  batch = sorter.batch(1) else return
  Console.print("{sorter.batch_count()} {batch.material} {batch.start} {batch.count}")
}
END

report=$(stet add "$package" city/drawsort 2>&1)
echo "$report"
if echo "$report" | grep -q 'guard'; then exit 1; fi

stet release
test "$(out/main)" = "1 0
2 40 1 1"
