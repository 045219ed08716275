// Counts how many keys have each value of each byte, which tells a pass where its buckets are.

import ./call { DrawCall }
import ./key { sorted_extra }
import ./model { bucket_size, bucket_start, digit }

pub const key_bytes = 8

// Which of the bytes that a key is sorted by, where 0 is the least significant.
pub type BytePlace = Int where 0 <= it < key_bytes

// How many keys have each value of one byte.
pub type Histogram = [Int; 256]

// Reordering the calls doesn't change these, so they're still right when each byte's turn comes.
pub type Histograms = [Histogram; key_bytes]

pub spec fn is_histogram(histogram: Histogram, calls: [DrawCall], place: Int) -> Bool {
  every value in 0..256 { histogram[value] == bucket_size(calls, place, value) }
}

pub spec fn are_histograms(histograms: Histograms, calls: [DrawCall]) -> Bool {
  every place in 0..key_bytes { is_histogram(histograms[place], calls, place) }
}

pub fn byte_of(call: DrawCall, place: BytePlace) -> u8 {
  claim result == digit(call, place)

  byte_at(call, is_in_base(place), shift_of(place))
}

// This is for a loop that finds where its byte is just once.
pub inline fn byte_at(call: DrawCall, in_base: Bool, shift: Shift) -> u8 {
  u8.wrap((if in_base { call.key.base } else { sorted_extra(call.key) }) >> shift)
}

pub fn is_in_base(place: BytePlace) -> Bool { place is 3 | 4 | 6 | 7 }

pub type Shift = Int where 0 <= it <= 24

pub table shift_of(place: BytePlace) -> Shift {
  0 or 3 => 0
  1 or 4 => 8
  2 or 6 => 16
  else   => 24
}

// Adds all the bytes of the calls' keys to the histograms, in one pass.
pub fn count_bytes(calls: [DrawCall], edit histograms: Histograms) {
  proved require counts_are_within(histograms, 1 << 56)
  claim every place in 0..key_bytes {
    every value in 0..256 {
      histograms[place][value] == (old histograms)[place][value] + bucket_size(calls, place, value)
    }
  }

  claim never panics

  // Neighbouring calls often share a byte, and then each increment has to wait for the one before.
  // Counting the two halves side by side, in separate tables, lets those waits overlap.
  var second_half = [[0; 256]; key_bytes]
  half = calls.size / 2
  spec before = histograms
  for i in 0..half {
    invariant every place in 0..key_bytes {
      every value in 0..256 {
        histograms[place][value] == before[place][value] + bucket_size(calls[..i], place, value)
      }
    }

    invariant are_histograms(second_half, calls[half..half + i])

    count_key(edit histograms, calls[i])
    count_key(edit second_half, calls[half + i])
  }

  if calls.size % 2 == 1 { count_key(edit second_half, calls[calls.size - 1]) }
  spec first_half = histograms
  for place in 0..key_bytes {
    for byte in 0..256 {
      invariant every p in 0..key_bytes {
        every v in 0..256 {
          histograms[p][v]
            == first_half[p][v]
              + if p < place or (p == place and v < byte) { second_half[p][v] } else { 0 }
        }
      }

      histograms[place][byte] += second_half[place][byte]
    }
  }
}

spec fn counts_are_within(histograms: Histograms, limit: Int) -> Bool {
  every place in 0..key_bytes {
    every value in 0..256 { 0 <= histograms[place][value] <= limit }
  }
}

fn count_key(edit histograms: Histograms, call: DrawCall) {
  proved require counts_are_within(histograms, 1 << 57)
  claim every place in 0..key_bytes {
    every value in 0..256 {
      histograms[place][value] == (old histograms)[place][value] + Int(digit(call, place) == value)
    }
  }

  for place in 0..key_bytes { histograms[place][byte_of(call, place)] += 1 }
}

// The bucket for the value v goes from `starts[v]` up to `starts[v + 1]`.
pub fn bucket_starts(
  histogram: Histogram,
  calls: ProofOnly<List<DrawCall>>,
  place: ProofOnly<Int>,
) -> [Int; 257] {
  proved require calls.size <= 1 << 56, is_histogram(histogram, calls, place)
  claim every value in 0..257 { result[value] == bucket_start(calls, place, value) }

  var starts = [0; 257], total = 0
  for byte, count in histogram {
    invariant total == bucket_start(calls, place, byte)

    total += count
    starts[byte + 1] = total
  }

  starts
}
