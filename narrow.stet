// The passes for a large frame of small keys, which are solid at depth 0, with a low layer and
// material. They carry each call in one word, so there's less to move, and it's likelier to stay
// in the cache.
//
//     bits 31 to 29   the material's high byte
//     bits 28 to 21   layer
//     bits 20 to 0    id
//
// The material's low byte is left out. The first pass sorts by it, and from then on it's known from
// the bucket that a word is in.

part narrow/layer_pass, narrow/tally
part proofs/chunks, proofs/ids, proofs/tally, proofs/words

import ./call { DrawCall, words_per_call }
import ./histogram { Histogram, Histograms, are_histograms, bucket_starts, is_histogram }
import ./key
import ./model {
  after_pass, after_passes, bucket, bucket_size, bucket_start, byte_varies, digit, slot_for,
  varying_bytes,
}
import ./places {
  BytePlace, byte_of, key_bytes, kind_place, layer_high_place, layer_low_place, material_high_place,
  material_low_place, word_at,
}
import ./rows { row_size }

const layers = 256
const materials = 2048

const layer_shift = 21
const high_byte_shift = 29

// A word has room for this many ids.
pub const max_calls = 1 << layer_shift

// The bits of a key's base that a word has no room for. It has none for any of `extra`.
const wide_key_bits = ~u32(((layers - 1) << 16) | (materials - 1))

// The last two passes hand on this many words at a time, which stay in the nearest cache.
const chunk_size = 1024

type Chunk = [u32; chunk_size + row_size]

// Reversing the base's bytes puts the low one on top, where the shift drops it.
fn word_of(call: DrawCall) -> u32 { (call.key.base.swap_bytes() <<% (layer_shift - 8)) | call.id }

fn high_byte_of(word: u32) -> u32 { word >> high_byte_shift }

fn layer_of(word: u32) -> u32 { (word >> layer_shift) % layers }

fn call_of(word: u32, layer: u32, material: u16) -> DrawCall {
  require layer < layers

  DrawCall { key: key.of_bits((layer << 16) | material, 0), id: word % max_calls }
}

spec fn has_small_key(call: DrawCall) -> Bool {
  call.key.extra == 0
    and digit(call, material_high_place) < materials / 256
    and digit(call, layer_high_place) == 0
}

// These bytes are 0 in every small key.
fn is_zero_place(place: BytePlace) -> Bool { word_at(place) is :extra or place == layer_high_place }

spec fn fits_a_word(call: DrawCall) -> Bool { has_small_key(call) and call.id < max_calls }

// What `word_of` should give. This never runs, and is here because a `proved require` can't call
// `word_of`, for the reason in model.stet.
spec fn model_word(call: DrawCall) -> u32 {
  (call.key.base.swap_bytes() <<% (layer_shift - 8)) | call.id
}

spec fn model_words(calls: [DrawCall]) -> [u32] { calls.map(call => model_word(call)) }

// Sorts calls that were all counted in the tally, and returns how many passes it made.
pub simd fn sort(
  edit calls: [DrawCall],
  edit scratch: [u32],
  tally: Tally,
  histograms: Histograms,
) -> Int {
  require scratch.size == words_per_call * calls.size, tally.size == calls.size <= max_calls
  proved require tally.counted == calls, are_histograms(histograms, calls)
  proved require byte_varies(calls, material_low_place), byte_varies(calls, layer_low_place)
  claim calls == after_passes(old calls, key_bytes)
  claim result == varying_bytes(old calls, key_bytes)
  claim never panics

  // Ids that are too large wait in the scratch space after the words, and positions stand in.
  size = calls.size
  ids_fit = tally.id_bits < max_calls
  if not ids_fit {
    set_ids_aside(edit calls, edit scratch[size..2 * size])
    proof ids_leave_counts_alone(calls, scratch[size..2 * size])
  }

  spec input = calls
  passes = make_passes(edit calls, edit scratch[..size], tally, histograms)
  proof three_passes_are_enough(input)
  if not ids_fit {
    ids = scratch[size..2 * size]
    proof ids_follow_passes(input, ids, key_bytes)
    put_ids_back(edit calls, ids)
  }

  passes
}

simd fn set_ids_aside(edit calls: [DrawCall], edit ids: [u32]) {
  require ids.size == calls.size <= max_calls
  claim every i, call in calls { call.id == i and call.key == (old calls)[i].key }
  claim with_ids(calls, ids) == old calls

  // As one loop, this takes twice as long.
  for i in 0..calls.size { ids[i] = calls[i].id }
  for i in 0..calls.size { calls[i].id = u32(i) }
}

inline fn put_ids_back(edit calls: [DrawCall], ids: [u32]) {
  proved require every call in calls { call.id < ids.size }
  claim calls == with_ids(old calls, ids)

  for edit call in calls { call.id = ids[call.id] }
}

// The calls with their own ids in place of the positions that stood in for them.
spec fn with_ids(calls: [DrawCall], ids: [u32]) -> [DrawCall] {
  calls.map(call => DrawCall { key: call.key, id: ids.get(call.id) else 0 })
}

// Returns how many passes it made.
simd fn make_passes(
  edit calls: [DrawCall],
  edit words: [u32],
  tally: Tally,
  histograms: Histograms,
) -> Int {
  require words.size == calls.size
  proved require tally.size == calls.size, have_same_materials(tally.counted, calls)
  proved require are_histograms(histograms, calls), every call in calls { fits_a_word(call) }
  proved require byte_varies(calls, material_low_place), byte_varies(calls, layer_low_place)
  claim calls == after_pass(
    after_pass(after_pass(old calls, material_low_place), material_high_place),
    layer_low_place,
  )
  claim result == 2 + Int(byte_varies(old calls, material_high_place))
  claim before pick_high_byte(_) { byte_varies(old calls, material_high_place) }
  claim never panics

  spec input = calls
  spec first = after_pass(input, material_low_place)
  spec second = after_pass(first, material_high_place)
  starts =
    bucket_starts(histograms[material_low_place], proof_only(input), proof_only(material_low_place))
  scatter_by_low_byte(calls, edit words, starts)
  proof {
    model.pass_keeps_counts(input, material_low_place)
    model.pass_keeps_counts(first, material_high_place)
    model.slots_span_the_buckets(first, material_high_place)
    model.buckets_cover_slots(second, layer_low_place)
    model.slots_span_the_buckets(second, layer_low_place)
  }

  // The second pass takes the high byte's few values in turn, and picks each one's words out of the
  // buckets, keeping their order. It hands them straight to the third, so it needs no space.
  var last_pass = LayerPass(histograms[layer_low_place], proof_only(second))
  var picked: Chunk = [0; chunk_size + row_size], sweeps = 0
  for high in 0..materials / 256 {
    invariant last_pass.input == second and last_pass.has_filled(calls)
    invariant last_pass.done == bucket_start(first, material_high_place, high)
    invariant 0 <= sweeps <= high and sweeps == high_bytes_below(input, high)

    proof model.starts_step(first, material_high_place, high)
    if histograms[material_high_place][high] == 0 { continue }
    sweeps += 1
    for low in 0..256 {
      invariant last_pass.input == second and last_pass.has_filled(calls)
      invariant last_pass.done
        == slot_for(first, material_high_place, bucket_start(input, material_low_place, low), high)

      proof material_comes_next(input, high, low)
      material = 256 * high + low
      count = tally.calls_with(material)
      if count == 0 { continue }
      low_bucket = words[starts[low]..starts[low + 1]]
      hand_on(
        low_bucket,
        proof_only(bucket(input, material_low_place, low)),
        material,
        count,
        edit picked,
        edit last_pass,
        edit calls,
      )
    }
  }

  proof one_high_byte_is_constant(input)
  prove last_pass.done == second.size

  // If one sweep took every word, nothing was picked, and the third pass read the first's buckets.
  if sweeps > 1 { 3 } else { 2 }
}

// Gives the third pass the `count` words of a bucket that have this material.
inline fn hand_on(
  words: [u32],
  originals: ProofOnly<List<DrawCall>>,
  material: Int,
  count: Int,
  edit picked: Chunk,
  edit last_pass: LayerPass,
  edit calls: [DrawCall],
) {
  spec high = material / 256
  spec start = old last_pass.done
  require 0 <= material < materials
  proved require words == model_words(originals)
  proved require every call in originals {
    fits_a_word(call) and digit(call, material_low_place) == material % 256
  }

  proved require count == bucket_size(originals, material_high_place, high),
    last_pass.has_filled(calls)
  proved require has_at(last_pass.input, start, bucket(originals, material_high_place, high))
  claim last_pass.input == old last_pass.input and last_pass.done == start + count
  claim last_pass.has_filled(calls)

  var at: Size = 0
  while at < words.size {
    invariant at <= words.size
      and last_pass.done == start + bucket_size(originals[..at], material_high_place, high)
    invariant last_pass.input == old last_pass.input and last_pass.has_filled(calls)

    end = min(at + chunk_size, words.size)
    chunk = words[at..end]
    spec wanted = bucket(originals[at..end], material_high_place, high)
    proof chunk_comes_next(originals, at, end, high, last_pass.input, start)
    matching = if count == words.size {
      chunk
    } else {
      size = pick_high_byte(chunk, u8(material / 256), edit picked)
      picked[..size]
    }

    prove matching == model_words(wanted)
    last_pass.put(matching, proof_only(wanted), u16(material), edit calls)
    at = end
  }
}

spec fn has_at(whole: [DrawCall], start: Int, piece: [DrawCall]) -> Bool {
  0 <= start <= whole.size - piece.size and whole[start..start + piece.size] == piece
}

// The first pass.
simd fn scatter_by_low_byte(calls: [DrawCall], edit words: [u32], starts: [Int; 257]) {
  require words.size == calls.size
  proved require every low in 0..256 { starts[low] == bucket_start(calls, material_low_place, low) }

  // No pass is spent on a byte that every key shares.
  proved require byte_varies(calls, material_low_place)
  claim words == model_words(after_pass(calls, material_low_place))
  claim never panics

  proof model.slots_span_the_buckets(calls, material_low_place)
  proof model.buckets_cover_slots(calls, material_low_place)
  var next_slot = starts, at: Size = 0
  while at + row_size <= calls.size {
    invariant at <= calls.size and has_scattered(calls, at, words, next_slot)

    prefetch_ahead(calls, at)
    for k in 0..row_size { put_word(calls, at + k, edit words, edit next_slot) }
    at += row_size
  }

  for i in at..calls.size { put_word(calls, i, edit words, edit next_slot) }
}

// A row of calls is longer than a cache line, so it takes two.
inline fn prefetch_ahead(calls: [DrawCall], at: Size) {
  calls.prefetch(at + 128)
  calls.prefetch(at + 128 + row_size / 2)
}

// The first few calls have been put in their buckets.
spec fn has_scattered(calls: [DrawCall], done: Int, words: [u32], next_slot: [Int; 257]) -> Bool {
  0 <= done <= calls.size
    and words.size == calls.size
    and (every low in 0..256 {
      next_slot[low] == slot_for(calls, material_low_place, done, low)
    })
    and every slot, call in after_pass(calls, material_low_place) {
      if slot < next_slot[digit(call, material_low_place)] { words[slot] == model_word(call) }
    }
}

inline fn put_word(calls: [DrawCall], at: Size, edit words: [u32], edit next_slot: [Int; 257]) {
  require at < calls.size
  proved require has_scattered(calls, at, words, next_slot)
  claim has_scattered(calls, at + 1, words, next_slot)

  proof model.call_goes_to_its_slot(calls, material_low_place, at)
  call = calls[at]
  low = byte_of(call, material_low_place)
  slot = next_slot[low]
  words[slot] = word_of(call)
  next_slot[low] = slot + 1
  words.prefetch(slot + 8)
}

spec fn with_high_byte(words: [u32], high: Int) -> [u32] {
  words.filter(word => high_byte_of(word) == high)
}

// The second pass, on one chunk. Returns how many words it picked.
simd fn pick_high_byte(words: [u32], high: u8, edit picked: Chunk) -> Size {
  require words.size <= chunk_size
  claim result <= words.size and picked[..result] == with_high_byte(words, high)
  claim never panics

  var size: Size = 0, at: Size = 0
  while at + row_size <= words.size {
    invariant size <= at <= words.size and picked[..size] == with_high_byte(words[..at], high)

    row = rows.load(words, at)
    lanes = rows.lanes_where(k => high_byte_of(row[k]) == high)
    proof rows.lanes_are_a_filter(row, lanes, row_size, word => high_byte_of(word) == high)
    size += rows.store_lanes(row, lanes, edit picked, size)
    at += row_size
  }

  for k, word in words[at..] {
    invariant size <= at + k and picked[..size] == with_high_byte(words[..at + k], high)

    picked[size] = word
    size += Int(high_byte_of(word) == high)
  }

  size
}
