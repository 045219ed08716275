// Finds a sorted frame's batches, and keeps them in the scratch space, which is idle between sorts.
//
//     word 0                        word 1             word 2
//     kind * 65,536 + material      end, low 32 bits   end, the rest
//
// A batch starts where the one before it ends. It takes no more room than a call does, so the
// batches always fit, even if each call has its own.

part proofs/stored_batches

import ./call { DrawCall }
import ./key { Key, Kind }

// A run of neighbouring calls that share a kind and a material, and that's as long as it can be.
// Its start counts from the first call that was sorted.
pub data Batch { kind: Kind, material: Int, start: Int, count: Int }

const words_per_batch = 3

// Writes the calls' batches to the words, and returns how many there are.
pub fn find_all(calls: [DrawCall], edit words: [u32]) -> Size {
  require words.size >= words_per_batch * calls.size
  claim can_load(words, result) and are_batches_of(words, result, calls)
  claim never allocates
  claim terminates

  var count = 0, previous: u32 = 0
  for i, call in calls {
    // There are never more batches than calls, so the next one always has room.
    invariant 0 <= count <= i and can_load(words, count)
    invariant are_batches_of(words, count, calls[..i])
    invariant if i > 0 { count > 0 and previous == stored_tag(words, count - 1) }

    // Each call rewrites its batch, since a branch on where one ends would often be mispredicted.
    tag = tag_of(call.key)
    count += Int(i == 0 or tag != previous)
    store(edit words, count - 1, tag, i + 1)
    previous = tag
  }

  count
}

// Reads one of the batches that `find_all` wrote.
pub fn load(words: [u32], number: Size) -> Batch {
  proved require can_load(words, number + 1)
  claim Int(result.kind) == stored_tag(words, number) / 65_536
  claim result.material == stored_tag(words, number) % 65_536
  claim result.start == stored_start(words, number)
  claim result.start + result.count == stored_start(words, number + 1)

  tag = words[words_per_batch * number]
  start = if number == 0 { 0 } else { end_of(words, number - 1) }
  Batch {
    kind: Kind.all[tag / 65_536],
    material: tag % 65_536,
    start,
    count: end_of(words, number) - start,
  }
}

inline fn store(edit words: [u32], number: Size, tag: u32, end: Size) {
  at = words_per_batch * number
  words[at] = tag
  words[at + 1] = u32(end % (1 << 32))
  words[at + 2] = u32(end / (1 << 32))
}

fn end_of(words: [u32], number: Size) -> Int {
  proved require can_load(words, number + 1)

  at = words_per_batch * number
  Int(words[at + 2]) * (1 << 32) + words[at + 1]
}

// A key's kind and material, as one number.
fn tag_of(key: Key) -> u32 { u32(Int(key.kind()) * 65_536 + key.material()) }
