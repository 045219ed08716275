#!/bin/sh
# Releases programs that import the package, as a user would. That proves the claims that rule out
# a panic again, without proofs/found/, so a proof that only just passes here can fail there.
set -e

. test/game/new.sh
if echo "$report" | grep -q 'guard'; then exit 1; fi

releases_and_prints "1 0
2 40 1 1" <<'END'
import city/drawsort { DrawCall, Key, Sorter }

fn main() {
  var sorter = Sorter()
  var calls = [DrawCall { key: Key(1, 40), id: 0 }, DrawCall { key: Key(0, 7), id: 1 }]
  sorter.sort(edit calls)
  Console.print("{calls[0].id} {calls[1].id}")

  sorter.sort_and_batch(edit calls)
  batch = sorter.batch(1) else return
  Console.print("{sorter.batch_count()} {batch.material} {batch.start} {batch.count}")
}
END

releases_and_prints "1 0
1 0
7
40" <<'END'
must not panic

import city/drawsort { DrawCall, Key, Sorter }

fn main() {
  frame = [DrawCall { key: Key(1, 40), id: 0 }, DrawCall { key: Key(0, 7), id: 1 }]
  var sorter = Sorter(), calls = copy frame
  sorter.sort(edit calls)
  Console.print("{calls[0].id} {calls[1].id}")

  calls = copy frame
  sorter.sort_and_batch(edit calls)
  Console.print("{calls[0].id} {calls[1].id}")
  for number in 0..sorter.batch_count() {
    batch = sorter.batch(number) else never
    Console.print("{batch.material}")
  }
}
END
