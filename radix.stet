// A stable radix sort of draw calls, which takes their keys a byte at a time, lowest byte first.

import ./key { Key }

// The id is the caller's, and is usually the index of what to draw. Sorting an index and not the
// mesh or transform behind it keeps a call to eight bytes, which every pass has to move.
pub data DrawCall { key: Key, id: u32 }

const key_bytes = 4

// Which byte of a key, where 0 is the least significant.
type BytePlace = Int where 0 <= it < key_bytes

// How many keys have each value of one byte.
type Histogram = [Int; 256]

// Sorts the calls by key, and returns how many bytes needed a pass. What's in the scratch space
// doesn't matter, before or after.
pub fn sort(edit calls: [DrawCall], edit scratch: [DrawCall]) -> Int {
  require scratch.size == calls.size
  tested claim calls == (old calls).sorted_by(key_bits)
  claim never allocates
  claim terminates

  if calls.is_empty() { return 0 }
  histograms = count_bytes(calls)
  first_key = calls[0].key

  // The calls move to the scratch space and back in turn, so they're there after an odd pass.
  var passes = 0
  for place, histogram in histograms {
    is_same_in_every_key = histogram[byte_of(first_key, place)] == calls.size
    if is_same_in_every_key { continue }
    if passes % 2 == 0 {
      scatter(calls, edit scratch, place, histogram)
    } else {
      scatter(scratch, edit calls, place, histogram)
    }

    passes += 1
  }

  if passes % 2 == 1 { calls.copy_from(scratch) }
  passes
}

fn key_bits(call: DrawCall) -> u32 { call.key.bits }

fn byte_of(key: Key, place: BytePlace) -> u8 { u8.wrap(key.bits >> (8 * place)) }

// Counts all the bytes in one pass. Reordering the calls doesn't change the counts, so they're
// still right when each byte's turn comes.
fn count_bytes(calls: [DrawCall]) -> [Histogram; key_bytes] {
  // Neighbouring calls often share a byte, and then each increment has to wait for the one before.
  // Counting the two halves side by side, in separate tables, lets those waits overlap.
  var histograms = [[0; 256]; key_bytes], second_half = [[0; 256]; key_bytes]
  half = calls.size / 2
  for i in 0..half {
    count_key(edit histograms, calls[i].key)
    count_key(edit second_half, calls[half + i].key)
  }

  if calls.size % 2 == 1 { count_key(edit second_half, calls[calls.size - 1].key) }
  for place in 0..key_bytes {
    for byte in 0..256 { histograms[place][byte] += second_half[place][byte] }
  }

  histograms
}

fn count_key(edit histograms: [Histogram; key_bytes], key: Key) {
  for place in 0..key_bytes { histograms[place][byte_of(key, place)] += 1 }
}

// Copies the calls in order of one byte. Those that tie on it stay in the order they were in, which
// keeps both the work of the earlier passes and the order of arrival.
fn scatter(from: [DrawCall], edit to: [DrawCall], place: BytePlace, histogram: Histogram) {
  var next_slot = bucket_starts(histogram)
  for call in from {
    byte = byte_of(call.key, place)
    slot = next_slot[byte]
    to[slot] = call
    next_slot[byte] = slot + 1
  }
}

// For each value of a byte, returns how many keys have a smaller one.
fn bucket_starts(histogram: Histogram) -> [Int; 256] {
  var starts = [0; 256], total = 0
  for byte, count in histogram {
    starts[byte] = total
    total += count
  }

  starts
}
