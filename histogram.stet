// Counts how many keys have each value of each byte, which tells a pass where its buckets are.

import ./call { DrawCall }
import ./key { sorted_extra }
import ./model { bucket_size, bucket_start, digit, have_no_extra, is_base_digit }

pub const key_bytes = 8

// Which of the bytes that a key is sorted by, where 0 is the least significant.
pub type BytePlace = Int where 0 <= it < key_bytes

// How many keys have each value of one byte.
pub type Histogram = [Int; 256]

// Reordering the calls doesn't change these, so they're still right when each byte's turn comes.
pub type Histograms = [Histogram; key_bytes]

pub spec fn is_histogram(histogram: Histogram, calls: [DrawCall], place: Int) -> Bool {
  every value in 0..256 { histogram[value] == bucket_size(calls, place, value) }
}

pub spec fn are_histograms(histograms: Histograms, calls: [DrawCall]) -> Bool {
  every place in 0..key_bytes { is_histogram(histograms[place], calls, place) }
}

pub fn byte_of(call: DrawCall, place: BytePlace) -> u8 {
  claim result == digit(call, place)

  byte_in(call, place, is_in_base(place))
}

// This is for a loop that's built for just one of a key's words.
pub inline fn byte_in(call: DrawCall, place: BytePlace, in_base: Bool) -> u8 {
  proved require in_base == is_base_digit(place)
  claim result == digit(call, place)

  u8.wrap((if in_base { call.key.base } else { sorted_extra(call.key) }) >> shifts[place])
}

// Which of a key's words has each byte, and where. key.stet has the layout.
pub fn is_in_base(place: BytePlace) -> Bool { place is 3 | 4 | 6 | 7 }

type Shift = Int where 0 <= it <= 24

const shifts: [Shift; key_bytes] = [0, 8, 16, 0, 8, 24, 16, 24]

// Adds all the bytes of the calls' keys to the histograms, in one pass.
pub fn count_bytes(calls: [DrawCall], edit histograms: Histograms) {
  proved require counts_are_within(histograms, 1 << 56)
  claim every place in 0..key_bytes {
    every value in 0..256 {
      histograms[place][value] == (old histograms)[place][value] + bucket_size(calls, place, value)
    }
  }

  claim never panics

  // Many frames only have solid calls at depth 0. Those have no `extra`, so just `base` is counted
  // until a call has some.
  spec before = histograms
  var no_extra_end: Size = 0
  while no_extra_end < calls.size and calls[no_extra_end].key.extra == 0 {
    invariant no_extra_end <= calls.size and have_no_extra(calls[..no_extra_end])
    invariant every place in 0..key_bytes {
      every value in 0..256 {
        histograms[place][value]
          == before[place][value]
            + if is_in_base(place) { bucket_size(calls[..no_extra_end], place, value) } else { 0 }
      }
    }

    count_base(edit histograms, calls[no_extra_end])
    no_extra_end += 1
  }

  for place in 0..key_bytes {
    if not is_in_base(place) { histograms[place][0] += no_extra_end }
  }

  for i in no_extra_end..calls.size {
    invariant every place in 0..key_bytes {
      every value in 0..256 {
        histograms[place][value] == before[place][value] + bucket_size(calls[..i], place, value)
      }
    }

    count_key(edit histograms, calls[i])
  }
}

spec fn counts_are_within(histograms: Histograms, limit: Int) -> Bool {
  every place in 0..key_bytes {
    every value in 0..256 { 0 <= histograms[place][value] <= limit }
  }
}

fn count_key(edit histograms: Histograms, call: DrawCall) {
  proved require counts_are_within(histograms, 1 << 57)
  claim every place in 0..key_bytes {
    every value in 0..256 {
      histograms[place][value] == (old histograms)[place][value] + Int(digit(call, place) == value)
    }
  }

  for place in 0..key_bytes { histograms[place][byte_of(call, place)] += 1 }
}

fn count_base(edit histograms: Histograms, call: DrawCall) {
  proved require counts_are_within(histograms, 1 << 57)
  claim every place in 0..key_bytes {
    every value in 0..256 {
      histograms[place][value]
        == (old histograms)[place][value] + Int(is_in_base(place) and digit(call, place) == value)
    }
  }

  for place in 0..key_bytes {
    if is_in_base(place) { histograms[place][byte_of(call, place)] += 1 }
  }
}

// Whether the counts show that no key has any `extra`, so that every call is solid at depth 0.
pub fn show_no_extra(histograms: Histograms, calls: [DrawCall]) -> Bool {
  proved require are_histograms(histograms, calls)
  claim result == have_no_extra(calls)

  proof model.extra_is_four_digits(calls)
  histograms[0][0] == calls.size
    and histograms[1][0] == calls.size
    and histograms[2][0] == calls.size
    and histograms[5][0] == calls.size
}

// The bucket for the value v goes from `starts[v]` up to `starts[v + 1]`.
pub fn bucket_starts(
  histogram: Histogram,
  calls: ProofOnly<List<DrawCall>>,
  place: ProofOnly<Int>,
) -> [Int; 257] {
  proved require calls.size <= 1 << 56, is_histogram(histogram, calls, place)
  claim every value in 0..257 { result[value] == bucket_start(calls, place, value) }

  var starts = [0; 257], total = 0
  for byte, count in histogram {
    invariant total == bucket_start(calls, place, byte)

    total += count
    starts[byte + 1] = total
  }

  starts
}
