// Counts how many keys have each value of each byte, which tells a pass where its buckets are.

import ./call { DrawCall }
import ./key { Key }

pub const key_bytes = 4

// Which byte of a key, where 0 is the least significant.
pub type BytePlace = Int where 0 <= it < key_bytes

// How many keys have each value of one byte.
pub type Histogram = [Int; 256]

// Reordering the calls doesn't change these, so they're still right when each byte's turn comes.
pub type Histograms = [Histogram; key_bytes]

pub fn byte_of(key: Key, place: BytePlace) -> u8 { u8.wrap(key.bits >> (8 * place)) }

// Adds all the bytes of the calls' keys to the histograms, in one pass.
pub fn count_bytes(calls: [DrawCall], edit histograms: Histograms) {
  // Neighbouring calls often share a byte, and then each increment has to wait for the one before.
  // Counting the two halves side by side, in separate tables, lets those waits overlap.
  var second_half = [[0; 256]; key_bytes]
  half = calls.size / 2
  for i in 0..half {
    count_key(edit histograms, calls[i].key)
    count_key(edit second_half, calls[half + i].key)
  }

  if calls.size % 2 == 1 { count_key(edit second_half, calls[calls.size - 1].key) }
  for place in 0..key_bytes {
    for byte in 0..256 { histograms[place][byte] += second_half[place][byte] }
  }
}

fn count_key(edit histograms: Histograms, key: Key) {
  for place in 0..key_bytes { histograms[place][byte_of(key, place)] += 1 }
}

// The bucket for the value v goes from `starts[v]` up to `starts[v + 1]`.
pub fn bucket_starts(histogram: Histogram) -> [Int; 257] {
  var starts = [0; 257], total = 0
  for byte, count in histogram {
    total += count
    starts[byte + 1] = total
  }

  starts
}
