// Finds a sorted frame's batches, and keeps them in the scratch space, which is idle between sorts.
//
//     word 0                        word 1             word 2
//     kind * 65,536 + material      end, low 32 bits   end, the rest
//
// A batch starts where the one before it ends. It takes no more room than a call does, so the
// batches always fit, even if each call has its own.

import ./call { DrawCall }
import ./key { Key, Kind }

// A run of neighbouring calls that share a kind and a material, and that's as long as it can be.
// Its start counts from the first call that was sorted.
pub data Batch { kind: Kind, material: Int, start: Int, count: Int }

const words_per_batch = 3

// Writes the calls' batches to the words, and returns how many there are.
pub fn find_all(calls: [DrawCall], edit words: [u32]) -> Size {
  require words.size >= words_per_batch * calls.size

  var count = 0, previous: u32 = 0
  for i, call in calls {
    // Each call rewrites its batch, since a branch on where batches end would often be
    // mispredicted.
    tag = tag_of(call.key)
    count += Int(i == 0 or tag != previous)
    store(edit words, count - 1, tag, i + 1)
    previous = tag
  }

  count
}

// Reads one of the batches that `find_all` wrote.
pub fn load(words: [u32], number: Size) -> Batch {
  tag = words[words_per_batch * number]
  start = if number == 0 { 0 } else { end_of(words, number - 1) }
  Batch {
    kind: Kind.all[tag / 65_536],
    material: tag % 65_536,
    start,
    count: end_of(words, number) - start,
  }
}

inline fn store(edit words: [u32], number: Size, tag: u32, end: Size) {
  at = words_per_batch * number
  words[at] = tag
  words[at + 1] = u32(end % (1 << 32))
  words[at + 2] = u32(end / (1 << 32))
}

fn end_of(words: [u32], number: Size) -> Int {
  at = words_per_batch * number
  Int(words[at + 2]) * (1 << 32) + words[at + 1]
}

// A key's kind and material, as one number.
fn tag_of(key: Key) -> u32 { u32(Int(key.kind()) * 65_536 + key.material()) }
