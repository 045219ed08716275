// The passes for a large frame of small keys, which is what a game usually has. They carry each
// call in one word, so there's half as much to move, and it's likelier to stay in the cache.
//
//     bits 31 to 29   the material's high byte
//     bits 28 to 21   layer
//     bits 20 to 0    id
//
// The material's low byte is left out. The first pass sorts by it, and from then on it's known from
// the bucket that a word is in.

part proofs/batches, proofs/ids, proofs/tally, proofs/words

import ./call { DrawCall, words_per_call }
import ./histogram { Histogram, Histograms, are_histograms, bucket_starts, byte_of, is_histogram }
import ./key
import ./model {
  after_pass, after_passes, bucket, bucket_size, bucket_start, byte_varies, digit, slot_for,
  varying_bytes,
}
import ./rows { row_size }

const layers = 256
const materials = 2048

const layer_shift = 21
const high_byte_shift = 29

// A word has room for this many ids.
pub const max_calls = 1 << layer_shift

// The key's bits that a word has no room for.
const wide_key_bits = ~u32(((layers - 1) << 16) | (materials - 1))

// The last two passes hand on this many words at a time, which stay in the nearest cache.
const batch_size = 1024

type Batch = [u32; batch_size + row_size]

// Reversing the key's bytes puts the low one on top, where the shift drops it.
fn word_of(call: DrawCall) -> u32 { (call.key.bits.swap_bytes() <<% (layer_shift - 8)) | call.id }

fn high_byte_of(word: u32) -> u32 { word >> high_byte_shift }

fn layer_of(word: u32) -> u32 { (word >> layer_shift) % layers }

fn call_of(word: u32, layer: u32, material: u16) -> DrawCall {
  require layer < layers

  DrawCall { key: key.of_bits((layer << 16) | material), id: word % max_calls }
}

spec fn has_small_key(call: DrawCall) -> Bool {
  digit(call, 1) < materials / 256 and digit(call, 3) == 0
}

spec fn fits_a_word(call: DrawCall) -> Bool { has_small_key(call) and call.id < max_calls }

spec fn words_for(calls: [DrawCall]) -> [u32] { calls.map(call => word_of(call)) }

spec fn material_count(calls: [DrawCall], high: Int, low: Int) -> Int {
  calls.count(call => digit(call, 1) == high and digit(call, 0) == low)
}

// Neighbouring calls often share a layer or a material, and then each increment has to wait for the
// one before. Taking turns between several tables lets those waits overlap.
type Tables {
  by_material: [[u32; materials]; 2] = [[0; materials]; 2],
  by_layer: [[u32; layers]; 4] = [[0; layers]; 4],
}

spec fn Tables.have_counted(self, calls: [DrawCall]) -> Bool {
  (every call in calls { has_small_key(call) })
    and (every material in 0..materials {
      @by_material[0][material] + @by_material[1][material]
        == material_count(calls, material / 256, material % 256)
    })
    and every layer in 0..layers {
      @by_layer[0][layer] + @by_layer[1][layer] + @by_layer[2][layer] + @by_layer[3][layer]
        == bucket_size(calls, 2, layer)
    }
}

inline fn Tables.count(edit self, call: DrawCall, turn: Size, earlier: ProofOnly<List<DrawCall>>) {
  proved require has_small_key(call), earlier.size < max_calls, @have_counted(earlier)
  claim @have_counted(earlier + [call])

  @by_material[turn % 2][call.key.bits % materials] += 1
  @by_layer[turn % 4][byte_of(call, 2)] += 1
}

// The counts of a frame's first `size` calls. One count of a material serves both of its bytes.
pub type Tally {
  pub readonly size: Size = 0,
  pub readonly counted: ProofOnly<List<DrawCall>> = proof_only([]),
  id_bits: u32 = 0,
  tables: Tables = Tables {},
}
  claim @size == @counted.size <= max_calls
  claim @tables.have_counted(@counted)
  claim every call in @counted { call.id <= @id_bits }

// Counts the calls up to the first whose key is too large for a word.
pub simd fn Tally.of(calls: [DrawCall]) -> Tally {
  require calls.size <= max_calls
  claim result.size <= calls.size and result.counted == calls[..result.size]
  claim result.size == calls.size or not has_small_key(calls[result.size])
  claim never panics

  var tally = Tally {}, at: Size = 0, id_bits: u32 = 0
  while at + row_size <= calls.size {
    // The tables and `id_bits` cover the calls before `at`, here and in the next loop.
    invariant at <= calls.size and tally.tables.have_counted(calls[..at])
    invariant every i in 0..at { calls[i].id <= id_bits }

    calls.prefetch(at + 128)
    row = calls[at..at + row_size]
    var key_bits: u32 = 0
    for k in 0..row_size {
      invariant (key_bits & wide_key_bits) != 0 or every i in 0..k { has_small_key(row[i]) }

      key_bits |= row[k].key.bits
    }

    if (key_bits & wide_key_bits) != 0 { break }
    for k in 0..row_size {
      invariant tally.tables.have_counted(calls[..at + k])

      tally.tables.count(row[k], turn: k, earlier: proof_only(calls[..at + k]))
      id_bits |= row[k].id
    }

    at += row_size
  }

  while at < calls.size and (calls[at].key.bits & wide_key_bits) == 0 {
    invariant at <= calls.size and tally.tables.have_counted(calls[..at])

    proof mask_finds_wide_keys(0, calls[at])
    tally.tables.count(calls[at], turn: 0, earlier: proof_only(calls[..at]))
    id_bits |= calls[at].id
    at += 1
  }

  tally.size = at
  tally.counted = proof_only(calls[..at])
  tally.id_bits = id_bits
  tally
}

fn Tally.calls_with(self, material: Int) -> Int {
  require 0 <= material < materials
  claim result == material_count(@counted, material / 256, material % 256)

  Int(@tables.by_material[0][material]) + @tables.by_material[1][material]
}

// The last two passes start afresh for each material, which costs what they save on about 20 calls.
pub simd fn Tally.is_worthwhile(self) -> Bool {
  var materials_used = 0
  for material in 0..materials { materials_used += Int(@calls_with(material) > 0) }
  @size >= 20 * materials_used
}

pub simd fn Tally.histograms(self) -> Histograms {
  claim are_histograms(result, @counted)
  claim never panics

  var histograms = [[0; 256]; 4]
  for high in 0..materials / 256 {
    invariant every v in 0..256 { histograms[0][v] == count_of_highs_below(@counted, high, v) }
    invariant every v in 0..256 {
      histograms[1][v] == if v < high { bucket_size(@counted, 1, v) } else { 0 }
    }

    invariant every v in 0..256 { histograms[2][v] == 0 and histograms[3][v] == 0 }

    var total = 0
    for low in 0..256 {
      invariant every v in 0..256 {
        histograms[0][v] == count_of_highs_below(@counted, high + Int(v < low), v)
      }

      invariant every v in 0..256 {
        histograms[1][v] == if v < high { bucket_size(@counted, 1, v) } else { 0 }
      }

      invariant every v in 0..256 { histograms[2][v] == 0 and histograms[3][v] == 0 }
      invariant total == count_of_lows_below(@counted, high, low)

      count = @calls_with(256 * high + low)
      proof material_counts_add_up(@counted, high, low)
      histograms[0][low] += count
      total += count
    }

    histograms[1][high] = total
  }

  prove is_histogram(histograms[0], @counted, 0)
  prove is_histogram(histograms[1], @counted, 1)
  spec so_far = histograms
  for turn, counts in @tables.by_layer {
    invariant histograms[0] == so_far[0]
      and histograms[1] == so_far[1]
      and histograms[3] == so_far[3]
    invariant every v in 0..layers { histograms[2][v] == @tables.layer_count(turn, v) }

    for layer in 0..layers {
      invariant histograms[0] == so_far[0]
        and histograms[1] == so_far[1]
        and histograms[3] == so_far[3]
      invariant every v in 0..layers {
        histograms[2][v] == @tables.layer_count(turn + Int(v < layer), v)
      }

      histograms[2][layer] += counts[layer]
    }
  }

  histograms[3][0] = @size
  prove is_histogram(histograms[2], @counted, 2)
  prove is_histogram(histograms[3], @counted, 3)
  histograms
}

// Sorts calls that were all counted in the tally, and returns how many passes it made.
pub simd fn sort(
  edit calls: [DrawCall],
  edit scratch: [u32],
  tally: Tally,
  histograms: Histograms,
) -> Int {
  require scratch.size == words_per_call * calls.size, tally.size == calls.size <= max_calls
  proved require tally.counted == calls, are_histograms(histograms, calls)
  proved require byte_varies(calls, 0), byte_varies(calls, 2)
  claim calls == after_passes(old calls, 4)
  claim result == varying_bytes(old calls, 4)
  claim never panics

  // Ids that are too large wait in the other half of the scratch space, and positions stand in.
  size = calls.size
  ids_fit = tally.id_bits < max_calls
  if not ids_fit {
    set_ids_aside(edit calls, edit scratch[size..])
    proof ids_leave_counts_alone(calls, scratch[size..])
  }

  spec input = calls
  passes = make_passes(edit calls, edit scratch[..size], tally, histograms)
  proof three_passes_are_enough(input)
  if not ids_fit {
    ids = scratch[size..]
    proof ids_follow_passes(input, ids, 4)
    put_ids_back(edit calls, ids)
  }

  passes
}

simd fn set_ids_aside(edit calls: [DrawCall], edit ids: [u32]) {
  require ids.size == calls.size <= max_calls
  claim every i, call in calls { call.id == i and call.key == (old calls)[i].key }
  claim with_ids(calls, ids) == old calls

  // As one loop, this takes twice as long.
  for i in 0..calls.size { ids[i] = calls[i].id }
  for i in 0..calls.size { calls[i].id = u32(i) }
}

inline fn put_ids_back(edit calls: [DrawCall], ids: [u32]) {
  proved require every call in calls { call.id < ids.size }
  claim calls == with_ids(old calls, ids)

  for edit call in calls { call.id = ids[call.id] }
}

// The calls with their own ids in place of the positions that stood in for them.
spec fn with_ids(calls: [DrawCall], ids: [u32]) -> [DrawCall] {
  calls.map(call => DrawCall { key: call.key, id: ids.get(call.id) else 0 })
}

// Returns how many passes it made.
simd fn make_passes(
  edit calls: [DrawCall],
  edit words: [u32],
  tally: Tally,
  histograms: Histograms,
) -> Int {
  require words.size == calls.size
  proved require tally.size == calls.size, have_same_materials(tally.counted, calls)
  proved require are_histograms(histograms, calls), every call in calls { fits_a_word(call) }
  proved require byte_varies(calls, 0), byte_varies(calls, 2)
  claim calls == after_pass(after_pass(after_pass(old calls, 0), 1), 2)
  claim result == 2 + Int(byte_varies(old calls, 1))
  claim before pick_high_byte(_) { byte_varies(old calls, 1) }
  claim never panics

  spec input = calls
  spec first = after_pass(input, 0)
  spec second = after_pass(first, 1)
  starts = bucket_starts(histograms[0], proof_only(input), proof_only(0))
  scatter_by_low_byte(calls, edit words, starts)
  proof {
    model.pass_keeps_counts(input, 0)
    model.pass_keeps_counts(first, 1)
    model.slots_span_the_buckets(first, 1)
    model.buckets_cover_slots(second, 2)
    model.slots_span_the_buckets(second, 2)
  }

  // The second pass takes the high byte's few values in turn, and picks each one's words out of the
  // buckets, keeping their order. It hands them straight to the third, so it needs no space.
  var last_pass = LayerPass(histograms[2], proof_only(second))
  var picked: Batch = [0; batch_size + row_size], sweeps = 0
  for high in 0..materials / 256 {
    invariant last_pass.input == second and last_pass.has_filled(calls)
    invariant last_pass.done == bucket_start(first, 1, high)
    invariant 0 <= sweeps <= high and sweeps == high_bytes_below(input, high)

    proof model.starts_step(first, 1, high)
    if histograms[1][high] == 0 { continue }
    sweeps += 1
    for low in 0..256 {
      invariant last_pass.input == second and last_pass.has_filled(calls)
      invariant last_pass.done == slot_for(first, 1, bucket_start(input, 0, low), high)

      proof material_comes_next(input, high, low)
      material = 256 * high + low
      count = tally.calls_with(material)
      if count == 0 { continue }
      low_bucket = words[starts[low]..starts[low + 1]]
      hand_on(
        low_bucket,
        proof_only(bucket(input, 0, low)),
        material,
        count,
        edit picked,
        edit last_pass,
        edit calls,
      )
    }
  }

  proof one_high_byte_is_constant(input)
  prove last_pass.done == second.size

  // If one sweep took every word, nothing was picked, and the third pass read the first's buckets.
  if sweeps > 1 { 3 } else { 2 }
}

// Gives the third pass the `count` words of a bucket that have this material.
inline fn hand_on(
  words: [u32],
  originals: ProofOnly<List<DrawCall>>,
  material: Int,
  count: Int,
  edit picked: Batch,
  edit last_pass: LayerPass,
  edit calls: [DrawCall],
) {
  spec high = material / 256
  spec start = old last_pass.done
  require 0 <= material < materials
  proved require words == words_for(originals)
  proved require every call in originals { fits_a_word(call) and digit(call, 0) == material % 256 }
  proved require count == bucket_size(originals, 1, high), last_pass.has_filled(calls)
  proved require has_at(last_pass.input, start, bucket(originals, 1, high))
  claim last_pass.input == old last_pass.input and last_pass.done == start + count
  claim last_pass.has_filled(calls)

  var at: Size = 0
  while at < words.size {
    invariant at <= words.size and last_pass.done == start + bucket_size(originals[..at], 1, high)
    invariant last_pass.input == old last_pass.input and last_pass.has_filled(calls)

    end = min(at + batch_size, words.size)
    batch = words[at..end]
    spec wanted = bucket(originals[at..end], 1, high)
    proof batch_comes_next(originals, at, end, high, last_pass.input, start)
    matching = if count == words.size {
      batch
    } else {
      size = pick_high_byte(batch, u8(material / 256), edit picked)
      picked[..size]
    }

    prove matching == words_for(wanted)
    last_pass.put(matching, proof_only(wanted), u16(material), edit calls)
    at = end
  }
}

spec fn has_at(whole: [DrawCall], start: Int, piece: [DrawCall]) -> Bool {
  0 <= start <= whole.size - piece.size and whole[start..start + piece.size] == piece
}

// The first pass.
simd fn scatter_by_low_byte(calls: [DrawCall], edit words: [u32], starts: [Int; 257]) {
  require words.size == calls.size
  proved require every low in 0..256 { starts[low] == bucket_start(calls, 0, low) }
  proved require byte_varies(calls, 0)  // No pass is spent on a byte that every key shares.
  claim words == words_for(after_pass(calls, 0))
  claim never panics

  proof model.slots_span_the_buckets(calls, 0)
  proof model.buckets_cover_slots(calls, 0)
  var next_slot = starts, at: Size = 0
  while at + row_size <= calls.size {
    invariant at <= calls.size and has_scattered(calls, at, words, next_slot)

    calls.prefetch(at + 128)
    for k in 0..row_size { put_word(calls, at + k, edit words, edit next_slot) }
    at += row_size
  }

  for i in at..calls.size { put_word(calls, i, edit words, edit next_slot) }
}

// The first few calls have been put in their buckets.
spec fn has_scattered(calls: [DrawCall], done: Int, words: [u32], next_slot: [Int; 257]) -> Bool {
  0 <= done <= calls.size
    and words.size == calls.size
    and (every low in 0..256 { next_slot[low] == slot_for(calls, 0, done, low) })
    and every slot, call in after_pass(calls, 0) {
      if slot < next_slot[digit(call, 0)] { words[slot] == word_of(call) }
    }
}

inline fn put_word(calls: [DrawCall], at: Size, edit words: [u32], edit next_slot: [Int; 257]) {
  require at < calls.size
  proved require has_scattered(calls, at, words, next_slot)
  claim has_scattered(calls, at + 1, words, next_slot)

  proof model.call_goes_to_its_slot(calls, 0, at)
  call = calls[at]
  low = byte_of(call, 0)
  slot = next_slot[low]
  words[slot] = word_of(call)
  next_slot[low] = slot + 1
  words.prefetch(slot + 8)
}

spec fn with_high_byte(words: [u32], high: Int) -> [u32] {
  words.filter(word => high_byte_of(word) == high)
}

// The second pass, on one batch. Returns how many words it picked.
simd fn pick_high_byte(words: [u32], high: u8, edit picked: Batch) -> Size {
  require words.size <= batch_size
  claim result <= words.size and picked[..result] == with_high_byte(words, high)
  claim never panics

  var size: Size = 0, at: Size = 0
  while at + row_size <= words.size {
    invariant size <= at <= words.size and picked[..size] == with_high_byte(words[..at], high)

    row = rows.load(words, at)
    lanes = rows.lanes_where(k => high_byte_of(row[k]) == high)
    proof rows.lanes_are_a_filter(row, lanes, row_size, word => high_byte_of(word) == high)
    size += rows.store_lanes(row, lanes, edit picked, size)
    at += row_size
  }

  for k, word in words[at..] {
    invariant size <= at + k and picked[..size] == with_high_byte(words[..at + k], high)

    picked[size] = word
    size += Int(high_byte_of(word) == high)
  }

  size
}

// The third pass, which makes the words into calls again. One layer, such as the ground, often has
// most of them. Put in one at a time, each of those would wait for the last, so they go in runs.
type LayerPass {
  input: ProofOnly<List<DrawCall>>,      // All that it will be given, in order.
  done: ProofOnly<Int> = proof_only(0),  // How much of that it has had.
  next_slot: [Int; 257],
  busiest: u8,
  on_busiest: Batch = [0; batch_size + row_size],
  elsewhere: Batch = [0; batch_size + row_size],
}

spec fn LayerPass.has_filled(self, calls: [DrawCall]) -> Bool {
  0 <= @done <= @input.size
    and (every layer in 0..layers { @next_slot[layer] == slot_for(@input, 2, @done, layer) })
    and is_filled(calls, after_pass(@input, 2), @next_slot)
}

// Each layer has its final calls, up to its next slot.
spec fn is_filled(calls: [DrawCall], goal: [DrawCall], next_slot: [Int; 257]) -> Bool {
  calls.size == goal.size and every slot, call in goal {
    if slot < next_slot[digit(call, 2)] { calls[slot] == call }
  }
}

// The words stand for the calls, which all have this material.
spec fn stand_for(words: [u32], calls: [DrawCall], material: Int) -> Bool {
  words == words_for(calls) and every call in calls {
    fits_a_word(call) and 256 * digit(call, 1) + digit(call, 0) == material
  }
}

fn LayerPass.new(histogram: Histogram, input: ProofOnly<List<DrawCall>>) -> LayerPass {
  proved require input.size <= max_calls, is_histogram(histogram, input, 2)
  proved require byte_varies(input, 2)  // No pass is spent on a byte that every key shares.
  claim result.input == input and result.done == 0
  claim every layer in 0..layers { result.next_slot[layer] == bucket_start(input, 2, layer) }

  var busiest = 0
  for layer, count in histogram {
    if count > histogram[busiest] { busiest = layer }
  }

  next_slot = bucket_starts(histogram, input, proof_only(2))
  LayerPass { input, next_slot, busiest: u8(busiest) }
}

// Takes a batch of words that have one material.
simd fn LayerPass.put(
  edit self,
  words: [u32],
  batch: ProofOnly<List<DrawCall>>,
  material: u16,
  edit calls: [DrawCall],
) {
  require words.size <= batch_size
  proved require stand_for(words, batch, material), has_at(@input, @done, batch), @has_filled(calls)
  claim @input == old @input and @done == old @done + words.size and @has_filled(calls)
  claim never panics

  spec goal = after_pass(@input, 2)
  spec run = bucket(batch, 2, @busiest)
  spec rest = off_layer(batch, @busiest)
  proof {
    batch_goes_to_next_slots(@input, @done, batch, @next_slot)
    splitting_words_splits_calls(batch, @busiest)
    rest_keeps_other_layers(batch, @busiest)
  }

  // Most materials are used either just on the ground or just above it, and need no splitting.
  busiest = @busiest
  run_size = words.count(word => layer_of(word) == busiest)
  prove run_size == run.size
  start = @next_slot[busiest]
  prove has_at(goal, start, run) and stand_for(words_for(run), run, material)
  @next_slot[busiest] = start + run_size
  prove go_next(rest, goal, @next_slot)
  if run_size == 0 {
    prove rest == batch
    scatter_by_layer(words, batch, material, edit calls, proof_only(goal), edit @next_slot)
  } else if run_size == words.size {
    copy_run(words, batch, busiest, material, edit calls[start..start + run_size])
    prove is_filled(calls, goal, @next_slot)
  } else {
    split(words, busiest, edit @on_busiest, edit @elsewhere)
    copy_run(
      @on_busiest[..run_size],
      proof_only(run),
      busiest,
      material,
      edit calls[start..start + run_size],
    )
    scatter_by_layer(
      @elsewhere[..words.size - run_size],
      proof_only(rest),
      material,
      edit calls,
      proof_only(goal),
      edit @next_slot,
    )
  }

  @done = proof_only(@done + words.size)
}

spec fn with_layer(words: [u32], layer: Int) -> [u32] {
  words.filter(word => layer_of(word) == layer)
}

spec fn without_layer(words: [u32], layer: Int) -> [u32] {
  words.filter(word => layer_of(word) != layer)
}

simd fn split(words: [u32], layer: u8, edit on_layer: Batch, edit elsewhere: Batch) {
  spec run_size = with_layer(words, layer).size
  require words.size <= batch_size
  claim on_layer[..run_size] == with_layer(words, layer)
  claim elsewhere[..words.size - run_size] == without_layer(words, layer)
  claim never panics

  var on: Size = 0, off: Size = 0, at: Size = 0
  while at + row_size <= words.size {
    invariant on + off == at <= words.size
    invariant on_layer[..on] == with_layer(words[..at], layer)
    invariant elsewhere[..off] == without_layer(words[..at], layer)

    row = rows.load(words, at)
    lanes = rows.lanes_where(k => layer_of(row[k]) == layer)
    proof rows.lanes_are_a_filter(row, lanes, row_size, word => layer_of(word) == layer)
    prove every k in 0..row_size { rows.has_lane(~lanes, k) != rows.has_lane(lanes, k) }
    proof rows.lanes_are_a_filter(row, ~lanes, row_size, word => layer_of(word) != layer)
    prove words[..at + row_size] == words[..at] + row
    on += rows.store_lanes(row, lanes, edit on_layer, on)
    off += rows.store_lanes(row, ~lanes, edit elsewhere, off)
    at += row_size
  }

  for k, word in words[at..] {
    invariant on + off == at + k
    invariant on_layer[..on] == with_layer(words[..at + k], layer)
    invariant elsewhere[..off] == without_layer(words[..at + k], layer)

    prove words[..at + k + 1] == words[..at + k] + [word]
    on_layer[on] = word
    elsewhere[off] = word
    on += Int(layer_of(word) == layer)
    off += Int(layer_of(word) != layer)
  }
}

simd fn copy_run(
  words: [u32],
  run: ProofOnly<List<DrawCall>>,
  layer: u8,
  material: u16,
  edit calls: [DrawCall],
) {
  require calls.size == words.size
  proved require stand_for(words, run, material), every call in run { digit(call, 2) == layer }
  claim calls == run

  for i in 0..words.size { calls[i] = call_of(words[i], layer, material) }
}

// On each layer, the batch's calls are the ones that belong in the next slots.
spec fn go_next(batch: [DrawCall], goal: [DrawCall], next_slot: [Int; 257]) -> Bool {
  every layer in 0..layers { has_at(goal, next_slot[layer], bucket(batch, 2, layer)) }
}

simd fn scatter_by_layer(
  words: [u32],
  batch: ProofOnly<List<DrawCall>>,
  material: u16,
  edit calls: [DrawCall],
  goal: ProofOnly<List<DrawCall>>,
  edit next_slot: [Int; 257],
) {
  proved require stand_for(words, batch, material), go_next(batch, goal, next_slot)
  proved require is_filled(calls, goal, next_slot)
  claim is_filled(calls, goal, next_slot)
  claim every layer in 0..layers {
    next_slot[layer] == (old next_slot)[layer] + bucket_size(batch, 2, layer)
  }

  for i, word in words {
    invariant every each in 0..layers {
      next_slot[each] == (old next_slot)[each] + bucket_size(batch[..i], 2, each)
    }

    proof {
      word_has_the_call(batch[i])
      model.call_is_in_its_bucket(batch, 2, i)
    }

    layer = layer_of(word)
    slot = next_slot[layer]

    // Each call is written to its final slot, so no write can spoil an earlier one.
    prove 0 <= slot < goal.size and goal[slot] == batch[i]
    calls[slot] = call_of(word, layer, material)
    next_slot[layer] = slot + 1
    calls.prefetch(slot + 4)
  }
}
