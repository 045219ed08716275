// Sorts frames around the largest size that the narrow passes take, where a word's id is full.

import drawsort { DrawCall, Key, Sorter }
import random

fn main() {
  var sorter = Sorter(), rng = random.new(1)
  for size in [1 << 21, (1 << 21) + 1] {
    for id_step in [u32(1), 0x9e37_79b1] {
      var calls = List.filled_by(size, i => DrawCall {
        key: Key(if rng.chance(0.6) { 0 } else { rng.below(256) }, rng.below(2048)),
        id: u32(i) *% id_step,
      })

      expected = calls.sorted_by(call => (call.key.layer(), call.key.material()))
      passes = sorter.sort(edit calls)
      if passes != 3 or calls != expected { panic("{size} calls were sorted wrongly") }
    }
  }
}
