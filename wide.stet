// The passes that suit any frame. They move whole calls to the scratch space and back.

import ./call { DrawCall, words_per_call }
import ./histogram {
  BytePlace, Histogram, Histograms, are_histograms, bucket_starts, byte_at, is_histogram,
  is_in_base, key_bytes, shift_of,
}
import ./key
import ./model { after_pass, after_passes, byte_varies, digit, slot_for, varying_bytes }

// Where the calls are, between passes.
type Side = in_calls | in_scratch

// Makes a pass for each byte that varies, and returns how many it made.
pub fn sort(
  edit calls: [DrawCall],
  edit scratch: [u32],
  histograms: Histograms,
  varies: [Bool; key_bytes],
) -> Int {
  require scratch.size == words_per_call * calls.size
  proved require are_histograms(histograms, calls)
  proved require every place in 0..key_bytes { varies[place] == byte_varies(calls, place) }
  claim calls == after_passes(old calls, key_bytes)
  claim result == varying_bytes(old calls, key_bytes)
  claim never panics

  // After an odd number of passes, the calls are in the scratch space.
  var passes = 0
  for place, histogram in histograms {
    spec so_far = after_passes(old calls, place)

    // A byte that's skipped leaves the calls just as its pass would have.
    invariant passes == varying_bytes(old calls, place)
    invariant so_far == if passes % 2 == 1 { stored(scratch) } else { calls }
    invariant are_histograms(histograms, so_far)
    invariant every other in 0..key_bytes { varies[other] == byte_varies(so_far, other) }

    proof model.pass_keeps_counts(so_far, place)
    if not varies[place] {
      proof model.constant_byte_needs_no_pass(so_far, place)
      continue
    }

    if passes % 2 == 1 {
      scatter_from_scratch(edit calls, edit scratch, place, histogram)
    } else {
      scatter_to_scratch(edit calls, edit scratch, place, histogram)
    }

    passes += 1
  }

  if passes % 2 == 1 { copy_back(scratch, edit calls) }
  passes
}

simd fn scatter_to_scratch(
  edit calls: [DrawCall],
  edit scratch: [u32],
  place: BytePlace,
  histogram: Histogram,
) {
  require scratch.size == words_per_call * calls.size
  proved require is_histogram(histogram, calls, place), byte_varies(calls, place)
  claim stored(scratch) == after_pass(old calls, place)

  // Each of a key's words gets its own copy of the loop, which then has no choice to make.
  if is_in_base(place) {
    scatter(edit calls, edit scratch, :in_calls, place, histogram, in_base: true)
  } else {
    scatter(edit calls, edit scratch, :in_calls, place, histogram, in_base: false)
  }
}

simd fn scatter_from_scratch(
  edit calls: [DrawCall],
  edit scratch: [u32],
  place: BytePlace,
  histogram: Histogram,
) {
  require scratch.size == words_per_call * calls.size
  proved require is_histogram(histogram, stored(scratch), place),
    byte_varies(stored(scratch), place)
  claim calls == after_pass(stored(old scratch), place)

  if is_in_base(place) {
    scatter(edit calls, edit scratch, :in_scratch, place, histogram, in_base: true)
  } else {
    scatter(edit calls, edit scratch, :in_scratch, place, histogram, in_base: false)
  }
}

// Copies the calls to the other side, in order of one byte. Those that tie on it stay in the order
// they were in, which keeps both the work of the earlier passes and the order of arrival.
inline fn scatter(
  edit calls: [DrawCall],
  edit scratch: [u32],
  from: Side,
  place: BytePlace,
  histogram: Histogram,
  in_base: Bool,
) {
  spec input = source(old calls, old scratch, from)
  spec goal = after_pass(input, place)
  require scratch.size == words_per_call * calls.size
  proved require is_histogram(histogram, input, place), in_base == is_in_base(place)
  proved require byte_varies(input, place)  // No pass is spent on a byte that every key shares.
  claim target(calls, scratch, from) == goal

  // A call has to wait for the last one that went in its bucket. So the first half fills each
  // bucket from the front while the second half fills it from the back, and their waits overlap.
  size = calls.size
  shift = shift_of(place)
  var fronts = bucket_starts(histogram, proof_only(input), proof_only(place)), backs = [0; 256]
  backs.copy_from(fronts[1..])
  proof model.buckets_cover_slots(input, place)
  for i in 0..size / 2 {
    invariant source(calls, scratch, from) == input
    invariant every value in 0..256 { fronts[value] == slot_for(input, place, i, value) }
    invariant every value in 0..256 { backs[value] == slot_for(input, place, size - i, value) }
    invariant has_ends(target(calls, scratch, from), goal, place, fronts, backs)

    proof model.call_goes_to_its_slot(input, place, i)
    early = get(calls, scratch, from, i)
    front = fronts[byte_at(early, in_base, shift)]
    put(edit calls, edit scratch, from, early, front, ahead: 4)
    fronts[byte_at(early, in_base, shift)] = front + 1

    proof model.call_goes_to_its_slot(input, place, size - 1 - i)
    late = get(calls, scratch, from, size - 1 - i)
    back = backs[byte_at(late, in_base, shift)] - 1
    put(edit calls, edit scratch, from, late, back, ahead: -4)
    backs[byte_at(late, in_base, shift)] = back
  }

  if size % 2 == 1 {
    proof model.call_goes_to_its_slot(input, place, size / 2)
    middle = get(calls, scratch, from, size / 2)
    slot = fronts[byte_at(middle, in_base, shift)]
    put(edit calls, edit scratch, from, middle, slot, ahead: 0)
  }
}

// Each bucket has its final calls, apart from those between its front and its back.
spec fn has_ends(
  out: [DrawCall],
  goal: [DrawCall],
  place: Int,
  fronts: [Int; 257],
  backs: [Int; 256],
) -> Bool {
  out.size == goal.size and every slot, call in goal {
    fronts[digit(call, place)] <= slot < backs[digit(call, place)] or out[slot] == call
  }
}

spec fn source(calls: [DrawCall], scratch: [u32], from: Side) -> [DrawCall] {
  if from is :in_calls { calls } else { stored(scratch) }
}

spec fn target(calls: [DrawCall], scratch: [u32], from: Side) -> [DrawCall] {
  if from is :in_calls { stored(scratch) } else { calls }
}

inline fn get(calls: [DrawCall], scratch: [u32], from: Side, at: Int) -> DrawCall {
  require scratch.size == words_per_call * calls.size, 0 <= at < calls.size
  claim result == source(calls, scratch, from)[at]

  if from is :in_calls { calls[at] } else { load(scratch, at) }
}

// There are more buckets than the processor can follow, so this is told how far ahead to prefetch.
inline fn put(
  edit calls: [DrawCall],
  edit scratch: [u32],
  from: Side,
  call: DrawCall,
  slot: Int,
  ahead: i8,
) {
  require scratch.size == words_per_call * calls.size, 0 <= slot < calls.size
  claim source(calls, scratch, from) == source(old calls, old scratch, from)
  claim target(calls, scratch, from)
    == target(old calls, old scratch, from).with_item_at(slot, call)

  if from is :in_calls {
    store(edit scratch, slot, call)
    scratch.prefetch(words_per_call * (slot + ahead))
  } else {
    calls[slot] = call
    calls.prefetch(slot + ahead)
  }
}

simd fn copy_back(scratch: [u32], edit calls: [DrawCall]) {
  require scratch.size == words_per_call * calls.size
  claim calls == stored(scratch)

  for i in 0..calls.size { calls[i] = load(scratch, i) }
}

// The calls that the scratch space holds.
spec fn stored(scratch: [u32]) -> [DrawCall] {
  opaque

  claim result.size == scratch.size / words_per_call
  claim every slot, call in result {
    call.key.base == scratch[words_per_call * slot]
      and call.key.extra == scratch[words_per_call * slot + 1]
      and call.id == scratch[words_per_call * slot + 2]
  }

  range_list(0, scratch.size / words_per_call).map(slot => DrawCall {
    key: key.of_bits(scratch[words_per_call * slot], scratch[words_per_call * slot + 1]),
    id: scratch[words_per_call * slot + 2],
  })
}

inline fn store(edit scratch: [u32], slot: Int, call: DrawCall) {
  require 0 <= slot < scratch.size / words_per_call
  claim stored(scratch) == stored(old scratch).with_item_at(slot, call)

  scratch[words_per_call * slot] = call.key.base
  scratch[words_per_call * slot + 1] = call.key.extra
  scratch[words_per_call * slot + 2] = call.id
}

inline fn load(scratch: [u32], slot: Int) -> DrawCall {
  require 0 <= slot < scratch.size / words_per_call
  claim result == stored(scratch)[slot]

  DrawCall {
    key: key.of_bits(scratch[words_per_call * slot], scratch[words_per_call * slot + 1]),
    id: scratch[words_per_call * slot + 2],
  }
}
