// The passes that suit any frame. They move whole calls to the scratch space and back.

import ./call { DrawCall, words_per_call }
import ./histogram {
  Histogram, Histograms, are_histograms, bucket_starts, is_histogram, counts_show_no_extra,
  is_varying,
}
import ./key { is_key }
import ./model {
  after_pass, after_passes, byte_varies, digit, have_no_extra, is_base_digit, slot_for,
  varying_bytes,
}
import ./places { BytePlace, KeyWord, byte_in, key_bytes, word_at }

// Where the calls are, between passes.
type Side = in_calls | in_scratch

// Each of these gets its own copy of a pass's loop, which then has no choice to make.
type Mode =
  // Every call is solid at depth 0, so the scratch space needn't hold the keys' `extra`.
  | no_extra
  | by_base  // The pass's byte is in the keys' `base`.
  | by_extra

// Makes a pass for each byte that varies, and returns how many it made.
pub fn sort(edit calls: [DrawCall], edit scratch: [u32], histograms: Histograms) -> Int {
  require scratch.size == words_per_call * calls.size, not calls.is_empty()
  proved require are_histograms(histograms, calls)
  claim calls == after_passes(old calls, key_bytes)
  claim result == varying_bytes(old calls, key_bytes)
  claim never panics

  varies = varying_places(histograms, calls)
  has_no_extra = counts_show_no_extra(histograms, calls)

  // After an odd number of passes, the calls are in the scratch space.
  var passes = 0
  for place, counts in histograms {
    spec so_far = after_passes(old calls, place)

    // A byte that's skipped leaves the calls just as its pass would have.
    invariant passes == varying_bytes(old calls, place)
    invariant if passes % 2 == 1 {
      stored(scratch, has_no_extra) == all_bits(so_far)
    } else {
      calls == so_far
    }

    invariant if has_no_extra { have_no_extra(so_far) }
    invariant are_histograms(histograms, so_far)
    invariant every other in 0..key_bytes { varies[other] == byte_varies(so_far, other) }

    proof model.pass_keeps_counts(so_far, place)
    proof model.pass_is_a_permutation(so_far, place)
    if not varies[place] {
      proof model.constant_byte_needs_no_pass(so_far, place)
      continue
    }

    mode: Mode = if has_no_extra {
      :no_extra
    } else if word_at(place) is :base {
      :by_base
    } else {
      :by_extra
    }

    if passes % 2 == 1 {
      scatter_from_scratch(edit calls, edit scratch, mode, place, counts, proof_only(so_far))
    } else {
      scatter_to_scratch(edit calls, edit scratch, mode, place, counts, proof_only(so_far))
    }

    passes += 1
  }

  if passes % 2 == 1 {
    copy_back(scratch, has_no_extra, edit calls, proof_only(after_passes(old calls, key_bytes)))
  }

  passes
}

fn varying_places(histograms: Histograms, calls: [DrawCall]) -> [Bool; key_bytes] {
  require not calls.is_empty()
  proved require are_histograms(histograms, calls)
  claim every place in 0..key_bytes { result[place] == byte_varies(calls, place) }

  var varies = [false; key_bytes]
  for place in 0..key_bytes { varies[place] = is_varying(histograms, calls, place) }
  varies
}

spec fn suits_a_pass(input: [DrawCall], mode: Mode, place: BytePlace, counts: Histogram) -> Bool {
  is_histogram(counts, input, place)
    and byte_varies(input, place)  // No pass is spent on a byte that every key shares.
    and (mode is :by_extra) != is_base_digit(place)
    and (mode is not :no_extra or have_no_extra(input))
}

simd fn scatter_to_scratch(
  edit calls: [DrawCall],
  edit scratch: [u32],
  mode: Mode,
  place: BytePlace,
  counts: Histogram,
  input: ProofOnly<List<DrawCall>>,
) {
  require scratch.size == words_per_call * calls.size
  proved require calls == input, suits_a_pass(input, mode, place, counts)
  claim stored(scratch, mode is :no_extra) == all_bits(after_pass(input, place))

  match mode {
    :no_extra => scatter(edit calls, edit scratch, :in_calls, :no_extra, place, counts, input)
    :by_base => scatter(edit calls, edit scratch, :in_calls, :by_base, place, counts, input)
    :by_extra => scatter(edit calls, edit scratch, :in_calls, :by_extra, place, counts, input)
  }
}

simd fn scatter_from_scratch(
  edit calls: [DrawCall],
  edit scratch: [u32],
  mode: Mode,
  place: BytePlace,
  counts: Histogram,
  input: ProofOnly<List<DrawCall>>,
) {
  require scratch.size == words_per_call * calls.size
  proved require stored(scratch, mode is :no_extra) == all_bits(input)
  proved require suits_a_pass(input, mode, place, counts)
  claim calls == after_pass(input, place)

  match mode {
    :no_extra => scatter(edit calls, edit scratch, :in_scratch, :no_extra, place, counts, input)
    :by_base => scatter(edit calls, edit scratch, :in_scratch, :by_base, place, counts, input)
    :by_extra => scatter(edit calls, edit scratch, :in_scratch, :by_extra, place, counts, input)
  }
}

// Copies the calls to the other side, in order of one byte. Those that tie on it stay in the order
// they were in, which keeps both the work of the earlier passes and the order of arrival.
inline fn scatter(
  edit calls: [DrawCall],
  edit scratch: [u32],
  from: Side,
  mode: Mode,
  place: BytePlace,
  counts: Histogram,
  input: ProofOnly<List<DrawCall>>,
) {
  spec goal = after_pass(input, place)
  require scratch.size == words_per_call * calls.size
  proved require source(calls, scratch, from, mode is :no_extra) == all_bits(input)
  proved require suits_a_pass(input, mode, place, counts)
  claim target(calls, scratch, from, mode is :no_extra) == all_bits(goal)

  has_no_extra = mode is :no_extra
  word: KeyWord = if mode is :by_extra { :extra } else { :base }

  // A call has to wait for the last one that went in its bucket. So the first half fills each
  // bucket from the front while the second half fills it from the back, and their waits overlap.
  size = calls.size
  var fronts = bucket_starts(counts, proof_only(input), proof_only(place)), backs = [0; 256]
  backs.copy_from(fronts[1..])
  proof model.buckets_cover_slots(input, place)
  for i in 0..size / 2 {
    invariant source(calls, scratch, from, has_no_extra) == all_bits(input)
    invariant every value in 0..256 { fronts[value] == slot_for(input, place, i, value) }
    invariant every value in 0..256 { backs[value] == slot_for(input, place, size - i, value) }
    invariant has_ends(target(calls, scratch, from, has_no_extra), goal, place, fronts, backs)

    proof model.call_goes_to_its_slot(input, place, i)
    early = get(calls, scratch, from, has_no_extra, i)
    front = fronts[byte_in(early, place, word)]
    put(edit calls, edit scratch, from, has_no_extra, early, front, ahead: 4)
    fronts[byte_in(early, place, word)] = front + 1

    proof model.call_goes_to_its_slot(input, place, size - 1 - i)
    late = get(calls, scratch, from, has_no_extra, size - 1 - i)
    back = backs[byte_in(late, place, word)] - 1
    put(edit calls, edit scratch, from, has_no_extra, late, back, ahead: -4)
    backs[byte_in(late, place, word)] = back
  }

  if size % 2 == 1 {
    proof model.call_goes_to_its_slot(input, place, size / 2)
    middle = get(calls, scratch, from, has_no_extra, size / 2)
    slot = fronts[byte_in(middle, place, word)]
    put(edit calls, edit scratch, from, has_no_extra, middle, slot, ahead: 0)
  }
}

// Each bucket has its final calls, apart from those between its front and its back.
spec fn has_ends(
  out: [Bits],
  goal: [DrawCall],
  place: Int,
  fronts: [Int; 257],
  backs: [Int; 256],
) -> Bool {
  out.size == goal.size and every slot, call in goal {
    fronts[digit(call, place)] <= slot < backs[digit(call, place)] or out[slot] == bits_of(call)
  }
}

spec fn source(calls: [DrawCall], scratch: [u32], from: Side, has_no_extra: Bool) -> [Bits] {
  if from is :in_calls { all_bits(calls) } else { stored(scratch, has_no_extra) }
}

spec fn target(calls: [DrawCall], scratch: [u32], from: Side, has_no_extra: Bool) -> [Bits] {
  if from is :in_calls { stored(scratch, has_no_extra) } else { all_bits(calls) }
}

inline fn get(
  calls: [DrawCall],
  scratch: [u32],
  from: Side,
  has_no_extra: Bool,
  at: Int,
) -> DrawCall {
  require scratch.size == words_per_call * calls.size, 0 <= at < calls.size
  proved require is_call(source(calls, scratch, from, has_no_extra)[at])
  claim bits_of(result) == source(calls, scratch, from, has_no_extra)[at]

  if from is :in_calls { calls[at] } else { load(scratch, has_no_extra, at) }
}

// There are more buckets than the processor can follow, so this is told how far ahead to prefetch.
inline fn put(
  edit calls: [DrawCall],
  edit scratch: [u32],
  from: Side,
  has_no_extra: Bool,
  call: DrawCall,
  slot: Int,
  ahead: i8,
) {
  require scratch.size == words_per_call * calls.size, 0 <= slot < calls.size
  proved require not has_no_extra or call.key.extra == 0
  claim source(calls, scratch, from, has_no_extra)
    == source(old calls, old scratch, from, has_no_extra)
  claim target(calls, scratch, from, has_no_extra)
    == target(old calls, old scratch, from, has_no_extra).with_item_at(slot, bits_of(call))

  if from is :in_calls {
    store(edit scratch, has_no_extra, slot, call)
    scratch.prefetch(slot_size(has_no_extra) * (slot + ahead))
  } else {
    calls[slot] = call
    calls.prefetch(slot + ahead)
  }
}

simd fn copy_back(
  scratch: [u32],
  has_no_extra: Bool,
  edit calls: [DrawCall],
  sorted: ProofOnly<List<DrawCall>>,
) {
  require scratch.size == words_per_call * calls.size
  proved require stored(scratch, has_no_extra) == all_bits(sorted)
  claim calls == sorted

  for i in 0..calls.size { calls[i] = load(scratch, has_no_extra, i) }
}

// What a slot of the scratch space holds. Until a pass has written it, that may be no call at all.
spec data Bits { base: u32, extra: u32, id: u32 }

spec fn is_call(bits: Bits) -> Bool { is_key(bits.base, bits.extra) }

spec fn bits_of(call: DrawCall) -> Bits {
  Bits { base: call.key.base, extra: call.key.extra, id: call.id }
}

spec fn all_bits(calls: [DrawCall]) -> [Bits] { calls.map(call => bits_of(call)) }

fn slot_size(has_no_extra: Bool) -> Int {
  if has_no_extra { 2 } else { words_per_call }
}

spec fn bits_at(scratch: [u32], has_no_extra: Bool, slot: Int) -> Bits {
  require 0 <= slot < scratch.size / words_per_call

  at = if has_no_extra { 2 * slot } else { words_per_call * slot }
  Bits {
    base: scratch[at],
    id: scratch[at + 1],
    extra: if has_no_extra { 0 } else { scratch[at + 2] },
  }
}

spec fn stored(scratch: [u32], has_no_extra: Bool) -> [Bits] {
  opaque

  claim result.size == scratch.size / words_per_call
  claim every slot, bits in result { bits == bits_at(scratch, has_no_extra, slot) }

  range_list(0, scratch.size / words_per_call).map(slot => bits_at(scratch, has_no_extra, slot))
}

inline fn store(edit scratch: [u32], has_no_extra: Bool, slot: Int, call: DrawCall) {
  require 0 <= slot < scratch.size / words_per_call
  proved require not has_no_extra or call.key.extra == 0
  claim stored(scratch, has_no_extra)
    == stored(old scratch, has_no_extra).with_item_at(slot, bits_of(call))

  at = slot_size(has_no_extra) * slot
  scratch[at] = call.key.base
  scratch[at + 1] = call.id
  if not has_no_extra { scratch[at + 2] = call.key.extra }
}

inline fn load(scratch: [u32], has_no_extra: Bool, slot: Int) -> DrawCall {
  require 0 <= slot < scratch.size / words_per_call
  proved require is_call(stored(scratch, has_no_extra)[slot])
  claim bits_of(result) == stored(scratch, has_no_extra)[slot]

  at = slot_size(has_no_extra) * slot
  extra = if has_no_extra { 0 } else { scratch[at + 2] }
  DrawCall { key: key.of_bits(scratch[at], extra), id: scratch[at + 1] }
}
