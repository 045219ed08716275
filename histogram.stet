// Counts how many keys have each value of each byte, which tells a pass where its buckets are.

import ./call { DrawCall }
import ./model { bucket_size, bucket_start, byte_varies, digit, have_no_extra, is_base_digit }
import ./places { BytePlace, byte_of, key_bytes, word_at }

// How many keys have each value of one byte.
pub type Histogram = [Int; 256]

// Reordering the calls doesn't change these, so they're still right when each byte's turn comes.
pub type Histograms = [Histogram; key_bytes]

pub spec fn is_histogram(histogram: Histogram, calls: [DrawCall], place: Int) -> Bool {
  every value in 0..256 { histogram[value] == bucket_size(calls, place, value) }
}

pub spec fn are_histograms(histograms: Histograms, calls: [DrawCall]) -> Bool {
  every place in 0..key_bytes { is_histogram(histograms[place], calls, place) }
}

// Adds all the bytes of the calls' keys to the histograms, in one pass.
pub fn count_bytes(calls: [DrawCall], edit histograms: Histograms) {
  proved require counts_are_within(histograms, 1 << 56)
  claim every place in 0..key_bytes {
    every value in 0..256 {
      histograms[place][value] == (old histograms)[place][value] + bucket_size(calls, place, value)
    }
  }

  claim never panics

  // Many frames only have solid calls at depth 0. Those have no `extra`, so just `base` is counted
  // until a call has some.
  spec before = histograms
  var no_extra_end: Size = 0
  while no_extra_end < calls.size and calls[no_extra_end].key.extra == 0 {
    invariant no_extra_end <= calls.size and have_no_extra(calls[..no_extra_end])
    invariant every place in 0..key_bytes {
      every value in 0..256 {
        histograms[place][value]
          == before[place][value]
            + if is_base_digit(place) {
              bucket_size(calls[..no_extra_end], place, value)
            } else {
              0
            }
      }
    }

    count_base(edit histograms, calls[no_extra_end])
    no_extra_end += 1
  }

  for place in 0..key_bytes {
    if word_at(place) is :extra { histograms[place][0] += no_extra_end }
  }

  for i in no_extra_end..calls.size {
    invariant every place in 0..key_bytes {
      every value in 0..256 {
        histograms[place][value] == before[place][value] + bucket_size(calls[..i], place, value)
      }
    }

    count_key(edit histograms, calls[i])
  }
}

spec fn counts_are_within(histograms: Histograms, limit: Int) -> Bool {
  every place in 0..key_bytes {
    every value in 0..256 { 0 <= histograms[place][value] <= limit }
  }
}

fn count_key(edit histograms: Histograms, call: DrawCall) {
  proved require counts_are_within(histograms, 1 << 57)
  claim every place in 0..key_bytes {
    every value in 0..256 {
      histograms[place][value] == (old histograms)[place][value] + Int(digit(call, place) == value)
    }
  }

  for place in 0..key_bytes { histograms[place][byte_of(call, place)] += 1 }
}

fn count_base(edit histograms: Histograms, call: DrawCall) {
  proved require counts_are_within(histograms, 1 << 57)
  claim every place in 0..key_bytes {
    every value in 0..256 {
      histograms[place][value]
        == (old histograms)[place][value]
          + Int(is_base_digit(place) and digit(call, place) == value)
    }
  }

  for place in 0..key_bytes {
    if word_at(place) is :base { histograms[place][byte_of(call, place)] += 1 }
  }
}

// A byte is the same in every key if they're all in the first one's bucket.
pub fn is_varying(histograms: Histograms, calls: [DrawCall], place: BytePlace) -> Bool {
  require not calls.is_empty()
  proved require are_histograms(histograms, calls)
  claim result == byte_varies(calls, place)

  histograms[place][byte_of(calls[0], place)] != calls.size
}

// Whether the counts show that no key has any `extra`, so that every call is solid at depth 0.
pub fn counts_show_no_extra(histograms: Histograms, calls: [DrawCall]) -> Bool {
  proved require are_histograms(histograms, calls)
  claim result == have_no_extra(calls)

  proof model.extra_is_four_digits(calls)
  for place in 0..key_bytes {
    if word_at(place) is :extra and histograms[place][0] != calls.size { return false }
  }

  true
}

// The bucket for the value v goes from `starts[v]` up to `starts[v + 1]`.
pub fn bucket_starts(
  histogram: Histogram,
  calls: ProofOnly<List<DrawCall>>,
  place: ProofOnly<Int>,
) -> [Int; 257] {
  proved require calls.size <= 1 << 56, is_histogram(histogram, calls, place)
  claim every value in 0..257 { result[value] == bucket_start(calls, place, value) }

  var starts = [0; 257], total = 0
  for byte, count in histogram {
    invariant total == bucket_start(calls, place, byte)

    total += count
    starts[byte + 1] = total
  }

  starts
}
