// The passes that suit any frame. They move whole calls to the scratch space and back.

import ./call { DrawCall, words_per_call }
import ./histogram { BytePlace, Histogram, Histograms, bucket_starts, byte_of, key_bytes }
import ./key

// Makes a pass for each byte that varies, and returns how many it made.
pub fn sort(
  edit calls: [DrawCall],
  edit scratch: [u32],
  histograms: Histograms,
  varies: [Bool; key_bytes],
) -> Int {
  require scratch.size == words_per_call * calls.size

  // After an odd number of passes, the calls are in the scratch space.
  var passes = 0
  for place, histogram in histograms {
    if not varies[place] { continue }
    if passes % 2 == 1 {
      scatter_from_scratch(scratch, edit calls, place, histogram)
    } else {
      scatter_to_scratch(calls, edit scratch, place, histogram)
    }

    passes += 1
  }

  if passes % 2 == 1 { copy_back(scratch, edit calls) }
  passes
}

simd fn scatter_to_scratch(
  calls: [DrawCall],
  edit scratch: [u32],
  place: BytePlace,
  histogram: Histogram,
) {
  require scratch.size == words_per_call * calls.size

  scatter(
    calls.size,
    place,
    histogram,
    i => calls[i],
    (call, slot, ahead) => {
      store(edit scratch, slot, call)
      scratch.prefetch(words_per_call * (slot + ahead))
    },
  )
}

simd fn scatter_from_scratch(
  scratch: [u32],
  edit calls: [DrawCall],
  place: BytePlace,
  histogram: Histogram,
) {
  require scratch.size == words_per_call * calls.size

  scatter(
    calls.size,
    place,
    histogram,
    i => load(scratch, i),
    (call, slot, ahead) => {
      calls[slot] = call
      calls.prefetch(slot + ahead)
    },
  )
}

// Copies the calls in order of one byte. Those that tie on it stay in the order they were in, which
// keeps both the work of the earlier passes and the order of arrival.
//
// There are more buckets than the processor can follow, so `put` is told how far ahead to prefetch.
inline fn scatter(
  size: Size,
  place: BytePlace,
  histogram: Histogram,
  call_at: fn(Int) -> DrawCall,
  put: fn(DrawCall, Int, Int),
) {
  // A call has to wait for the last one that went in its bucket. So the first half fills each
  // bucket from the front while the second half fills it from the back, and their waits overlap.
  var fronts = bucket_starts(histogram), backs = [0; 256]
  backs.copy_from(fronts[1..])
  for i in 0..size / 2 {
    early = call_at(i)
    front = fronts[byte_of(early, place)]
    put(early, front, 4)
    fronts[byte_of(early, place)] = front + 1

    late = call_at(size - 1 - i)
    back = backs[byte_of(late, place)] - 1
    put(late, back, -4)
    backs[byte_of(late, place)] = back
  }

  if size % 2 == 1 {
    middle = call_at(size / 2)
    slot = fronts[byte_of(middle, place)]
    put(middle, slot, 0)
  }
}

simd fn copy_back(scratch: [u32], edit calls: [DrawCall]) {
  require scratch.size == words_per_call * calls.size

  for i in 0..calls.size { calls[i] = load(scratch, i) }
}

inline fn store(edit scratch: [u32], slot: Int, call: DrawCall) {
  require 0 <= slot < scratch.size / words_per_call

  scratch[words_per_call * slot] = call.key.bits
  scratch[words_per_call * slot + 1] = call.id
}

inline fn load(scratch: [u32], slot: Int) -> DrawCall {
  DrawCall {
    key: key.of_bits(scratch[words_per_call * slot]),
    id: scratch[words_per_call * slot + 1],
  }
}
