// The passes that suit any frame. They move whole calls to the scratch space and back.

import ./call { DrawCall, words_per_call }
import ./histogram {
  Histogram, Histograms, are_histograms, bucket_starts, counts_show_no_extra, is_histogram,
  is_varying,
}
import ./key { is_key }
import ./model {
  after_pass, after_passes, byte_varies, digit, have_no_extra, is_base_digit, slot_for,
  varying_bytes,
}
import ./places { BytePlace, KeyWord, byte_in, key_bytes, word_at }

// Where the calls are, between passes.
type Side = in_calls | in_scratch

// How a call is stored in the scratch space. A whole one takes three words: `base`, the id and
// `extra`. If every call is solid at depth 0, the last is left out, so there's less to move.
table Layout | slot_size: Int {
  whole      | words_per_call
  no_extra   | 2
}

// Makes a pass for each byte that varies, and returns how many it made.
pub fn sort(edit calls: [DrawCall], edit scratch: [u32], histograms: Histograms) -> Int {
  require scratch.size == words_per_call * calls.size, not calls.is_empty()
  proved require are_histograms(histograms, calls)
  claim calls == after_passes(old calls, key_bytes)
  claim result == varying_bytes(old calls, key_bytes)
  claim never panics

  varies = varying_places(histograms, calls)
  layout: Layout = if counts_show_no_extra(histograms, calls) { :no_extra } else { :whole }

  // After an odd number of passes, the calls are in the scratch space.
  var passes = 0
  for place, counts in histograms {
    spec so_far = after_passes(old calls, place)

    // A byte that's skipped leaves the calls just as its pass would have.
    invariant passes == varying_bytes(old calls, place)
    invariant if passes % 2 == 1 {
      stored(scratch, layout) == all_bits(so_far)
    } else {
      calls == so_far
    }

    invariant if layout is :no_extra { have_no_extra(so_far) }
    invariant are_histograms(histograms, so_far)
    invariant every other in 0..key_bytes { varies[other] == byte_varies(so_far, other) }

    proof model.pass_keeps_counts(so_far, place)
    proof model.pass_is_a_permutation(so_far, place)
    if not varies[place] {
      proof model.constant_byte_needs_no_pass(so_far, place)
      continue
    }

    if passes % 2 == 1 {
      scatter_from_scratch(edit calls, edit scratch, layout, place, counts, proof_only(so_far))
    } else {
      scatter_to_scratch(edit calls, edit scratch, layout, place, counts, proof_only(so_far))
    }

    passes += 1
  }

  if passes % 2 == 1 {
    copy_back(scratch, layout, edit calls, proof_only(after_passes(old calls, key_bytes)))
  }

  passes
}

fn varying_places(histograms: Histograms, calls: [DrawCall]) -> [Bool; key_bytes] {
  require not calls.is_empty()
  proved require are_histograms(histograms, calls)
  claim every place in 0..key_bytes { result[place] == byte_varies(calls, place) }

  var varies = [false; key_bytes]
  for place in 0..key_bytes { varies[place] = is_varying(histograms, calls, place) }
  varies
}

spec fn suits_a_pass(
  input: [DrawCall],
  layout: Layout,
  place: BytePlace,
  counts: Histogram,
) -> Bool {
  is_histogram(counts, input, place)
    and byte_varies(input, place)  // No pass is spent on a byte that every key shares.
    and (layout is :whole or have_no_extra(input))
}

// Here and in `scatter_from_scratch`, each arm passes constants to get its own copy of the loop,
// which then has no choice to make. If no key has any `extra`, only a byte of `base` can vary.
simd fn scatter_to_scratch(
  edit calls: [DrawCall],
  edit scratch: [u32],
  layout: Layout,
  place: BytePlace,
  counts: Histogram,
  input: ProofOnly<List<DrawCall>>,
) {
  require scratch.size == words_per_call * calls.size
  proved require calls == input, suits_a_pass(input, layout, place, counts)
  claim stored(scratch, layout) == all_bits(after_pass(input, place))

  match (layout, word_at(place)) {
    (:no_extra, _) =>
      scatter(edit calls, edit scratch, :in_calls, :no_extra, :base, place, counts, input)
    (:whole, :base) =>
      scatter(edit calls, edit scratch, :in_calls, :whole, :base, place, counts, input)
    (:whole, :extra) =>
      scatter(edit calls, edit scratch, :in_calls, :whole, :extra, place, counts, input)
  }
}

simd fn scatter_from_scratch(
  edit calls: [DrawCall],
  edit scratch: [u32],
  layout: Layout,
  place: BytePlace,
  counts: Histogram,
  input: ProofOnly<List<DrawCall>>,
) {
  require scratch.size == words_per_call * calls.size
  proved require stored(scratch, layout) == all_bits(input)
  proved require suits_a_pass(input, layout, place, counts)
  claim calls == after_pass(input, place)

  match (layout, word_at(place)) {
    (:no_extra, _) =>
      scatter(edit calls, edit scratch, :in_scratch, :no_extra, :base, place, counts, input)
    (:whole, :base) =>
      scatter(edit calls, edit scratch, :in_scratch, :whole, :base, place, counts, input)
    (:whole, :extra) =>
      scatter(edit calls, edit scratch, :in_scratch, :whole, :extra, place, counts, input)
  }
}

// Copies the calls to the other side, in order of one byte. Those that tie on it stay in the order
// they were in, which keeps both the work of the earlier passes and the order of arrival.
inline fn scatter(
  edit calls: [DrawCall],
  edit scratch: [u32],
  from: Side,
  layout: Layout,
  word: KeyWord,
  place: BytePlace,
  counts: Histogram,
  input: ProofOnly<List<DrawCall>>,
) {
  spec goal = after_pass(input, place)
  require scratch.size == words_per_call * calls.size
  proved require source(calls, scratch, from, layout) == all_bits(input)
  proved require suits_a_pass(input, layout, place, counts), (word is :base) == is_base_digit(place)
  claim target(calls, scratch, from, layout) == all_bits(goal)

  // A call has to wait for the last one that went in its bucket. So the first half fills each
  // bucket from the front while the second half fills it from the back, and their waits overlap.
  size = calls.size
  var fronts = bucket_starts(counts, proof_only(input), proof_only(place)), backs = [0; 256]
  backs.copy_from(fronts[1..])
  proof model.buckets_cover_slots(input, place)
  for i in 0..size / 2 {
    invariant source(calls, scratch, from, layout) == all_bits(input)
    invariant every value in 0..256 { fronts[value] == slot_for(input, place, i, value) }
    invariant every value in 0..256 { backs[value] == slot_for(input, place, size - i, value) }
    invariant has_ends(target(calls, scratch, from, layout), goal, place, fronts, backs)

    proof model.call_goes_to_its_slot(input, place, i)
    early = get(calls, scratch, from, layout, i)
    front = fronts[byte_in(early, place, word)]
    put(edit calls, edit scratch, from, layout, early, front, ahead: 4)
    fronts[byte_in(early, place, word)] = front + 1

    proof model.call_goes_to_its_slot(input, place, size - 1 - i)
    late = get(calls, scratch, from, layout, size - 1 - i)
    back = backs[byte_in(late, place, word)] - 1
    put(edit calls, edit scratch, from, layout, late, back, ahead: -4)
    backs[byte_in(late, place, word)] = back
  }

  if size % 2 == 1 {
    proof model.call_goes_to_its_slot(input, place, size / 2)
    middle = get(calls, scratch, from, layout, size / 2)
    slot = fronts[byte_in(middle, place, word)]
    put(edit calls, edit scratch, from, layout, middle, slot, ahead: 0)
  }
}

// Each bucket has its final calls, apart from those between its front and its back.
spec fn has_ends(
  out: [Bits],
  goal: [DrawCall],
  place: Int,
  fronts: [Int; 257],
  backs: [Int; 256],
) -> Bool {
  out.size == goal.size and every slot, call in goal {
    fronts[digit(call, place)] <= slot < backs[digit(call, place)] or out[slot] == bits_of(call)
  }
}

spec fn source(calls: [DrawCall], scratch: [u32], from: Side, layout: Layout) -> [Bits] {
  if from is :in_calls { all_bits(calls) } else { stored(scratch, layout) }
}

spec fn target(calls: [DrawCall], scratch: [u32], from: Side, layout: Layout) -> [Bits] {
  if from is :in_calls { stored(scratch, layout) } else { all_bits(calls) }
}

inline fn get(calls: [DrawCall], scratch: [u32], from: Side, layout: Layout, at: Int) -> DrawCall {
  require scratch.size == words_per_call * calls.size, 0 <= at < calls.size
  proved require is_call(source(calls, scratch, from, layout)[at])
  claim bits_of(result) == source(calls, scratch, from, layout)[at]

  if from is :in_calls { calls[at] } else { load(scratch, layout, at) }
}

// There are more buckets than the processor can follow, so this is told how far ahead to prefetch.
inline fn put(
  edit calls: [DrawCall],
  edit scratch: [u32],
  from: Side,
  layout: Layout,
  call: DrawCall,
  slot: Int,
  ahead: i8,
) {
  require scratch.size == words_per_call * calls.size, 0 <= slot < calls.size
  proved require layout is :whole or call.key.extra == 0
  claim source(calls, scratch, from, layout) == source(old calls, old scratch, from, layout)
  claim target(calls, scratch, from, layout)
    == target(old calls, old scratch, from, layout).with_item_at(slot, bits_of(call))

  if from is :in_calls {
    store(edit scratch, layout, slot, call)
    scratch.prefetch(layout.slot_size * (slot + ahead))
  } else {
    calls[slot] = call
    calls.prefetch(slot + ahead)
  }
}

simd fn copy_back(
  scratch: [u32],
  layout: Layout,
  edit calls: [DrawCall],
  sorted: ProofOnly<List<DrawCall>>,
) {
  require scratch.size == words_per_call * calls.size
  proved require stored(scratch, layout) == all_bits(sorted)
  claim calls == sorted

  for i in 0..calls.size { calls[i] = load(scratch, layout, i) }
}

// What a slot of the scratch space holds. Until a pass has written it, that may be no call at all.
spec data Bits { base: u32, extra: u32, id: u32 }

spec fn is_call(bits: Bits) -> Bool { is_key(bits.base, bits.extra) }

spec fn bits_of(call: DrawCall) -> Bits {
  Bits { base: call.key.base, extra: call.key.extra, id: call.id }
}

spec fn all_bits(calls: [DrawCall]) -> [Bits] { calls.map(call => bits_of(call)) }

// What `store` should write and `load` should read. This never runs, and it has its own slot sizes
// so that a slip in `Layout`'s can't change the code and its claims together.
spec fn bits_at(scratch: [u32], layout: Layout, slot: Int) -> Bits {
  require 0 <= slot < scratch.size / words_per_call

  at = if layout is :no_extra { 2 * slot } else { words_per_call * slot }
  Bits {
    base: scratch[at],
    id: scratch[at + 1],
    extra: if layout is :no_extra { 0 } else { scratch[at + 2] },
  }
}

spec fn stored(scratch: [u32], layout: Layout) -> [Bits] {
  opaque

  claim result.size == scratch.size / words_per_call
  claim every slot, bits in result { bits == bits_at(scratch, layout, slot) }

  range_list(0, scratch.size / words_per_call).map(slot => bits_at(scratch, layout, slot))
}

inline fn store(edit scratch: [u32], layout: Layout, slot: Int, call: DrawCall) {
  require 0 <= slot < scratch.size / words_per_call
  proved require layout is :whole or call.key.extra == 0
  claim stored(scratch, layout) == stored(old scratch, layout).with_item_at(slot, bits_of(call))

  at = layout.slot_size * slot
  scratch[at] = call.key.base
  scratch[at + 1] = call.id
  if layout is :whole { scratch[at + 2] = call.key.extra }
}

inline fn load(scratch: [u32], layout: Layout, slot: Int) -> DrawCall {
  require 0 <= slot < scratch.size / words_per_call
  proved require is_call(stored(scratch, layout)[slot])
  claim bits_of(result) == stored(scratch, layout)[slot]

  at = layout.slot_size * slot
  extra = if layout is :no_extra { 0 } else { scratch[at + 2] }
  DrawCall { key: key.of_bits(scratch[at], extra), id: scratch[at + 1] }
}
