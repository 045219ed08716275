#!/bin/sh
# Releases programs that import the package, as a user would. That proves the claims that rule out
# a panic again, without proofs/found/, so a proof that only just passes here can fail there.
set -e

. test/game/new.sh

releases_and_prints "1 0
2 40 1 1" <<'END'
import city/drawsort { DrawCall, Key, Sorter }

fn main() {
  var sorter = Sorter()
  var calls = [DrawCall { key: Key(1, 40), id: 0 }, DrawCall { key: Key(0, 7), id: 1 }]
  sorter.sort(edit calls)
  Console.print("{calls[0].id} {calls[1].id}")

  sorter.sort_and_batch(edit calls)
  batch = sorter.batch(1) else return
  Console.print("{sorter.batch_count()} {batch.material} {batch.start} {batch.count}")
}
END

releases_and_prints "1 0
1 0
7
40" <<'END'
must not panic

import city/drawsort { DrawCall, Key, Sorter }

fn main() {
  frame = [DrawCall { key: Key(1, 40), id: 0 }, DrawCall { key: Key(0, 7), id: 1 }]
  var sorter = Sorter(), calls = copy frame
  sorter.sort(edit calls)
  Console.print("{calls[0].id} {calls[1].id}")

  calls = copy frame
  sorter.sort_and_batch(edit calls)
  Console.print("{calls[0].id} {calls[1].id}")
  for number in 0..sorter.batch_count() {
    batch = sorter.batch(number) else never
    Console.print("{batch.material}")
  }
}
END

# This calls every public function, on values that are only known when it runs.
releases_and_prints "done" <<'END'
must not panic

import city/drawsort { DrawCall, Key, Sorter }

fn any_int() -> Int { Random.below(70_000) - 1000 }

fn any_key() -> Key {
  match Random.below(4) {
    0 => Key(any_int(), any_int())
    1 => Key.solid(any_int(), any_int(), any_int())
    2 => Key.translucent(any_int(), any_int(), any_int())
    else => Key.overlay(any_int(), any_int())
  }
}

fn main() {
  var sorter = Sorter(Random.below(100)), calls = List<DrawCall>(), output = ""
  for id in 0..Random.below(5000) {
    key = any_key() catch e {
      output.add("{e}")
      continue
    }

    output.add("{key.layer()} {key.kind()} {key.material()} {key.depth()} {key == Key(0, 0)}")
    calls.push(DrawCall { key, id: u32(id) })
  }

  output.add("{sorter.sort(edit calls)} {sorter.sort_and_batch(edit calls)}")
  if sorter.batch(any_int()) is some(batch) { output.add("{batch} of {sorter.batch_count()}") }
  if not output.is_empty() { Console.print("done") }
}
END
