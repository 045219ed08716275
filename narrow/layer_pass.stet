// The last of the narrow passes, which sorts by layer.

part of narrow

// The third pass, which makes the words into calls again. One layer, such as the ground, often has
// most of them. Put in one at a time, each of those would wait for the last, so they go in runs.
type LayerPass {
  input: ProofOnly<List<DrawCall>>,      // All that it will be given, in order.
  done: ProofOnly<Int> = proof_only(0),  // How much of that it has had.
  next_slot: [Int; 257],
  busiest: u8,
  on_busiest: Chunk = [0; chunk_size + row_size],
  elsewhere: Chunk = [0; chunk_size + row_size],
}

spec fn LayerPass.has_filled(self, calls: [DrawCall]) -> Bool {
  0 <= @done <= @input.size
    and (every layer in 0..layers {
      @next_slot[layer] == slot_for(@input, layer_low_place, @done, layer)
    })
    and is_filled(calls, after_pass(@input, layer_low_place), @next_slot)
}

// Each layer has its final calls, up to its next slot.
spec fn is_filled(calls: [DrawCall], goal: [DrawCall], next_slot: [Int; 257]) -> Bool {
  calls.size == goal.size and every slot, call in goal {
    if slot < next_slot[digit(call, layer_low_place)] { calls[slot] == call }
  }
}

// The words stand for the calls, which all have this material.
spec fn stand_for(words: [u32], calls: [DrawCall], material: Int) -> Bool {
  words == model_words(calls) and every call in calls {
    fits_a_word(call)
      and 256 * digit(call, material_high_place) + digit(call, material_low_place) == material
  }
}

fn LayerPass.new(histogram: Histogram, input: ProofOnly<List<DrawCall>>) -> LayerPass {
  proved require input.size <= max_calls, is_histogram(histogram, input, layer_low_place)

  // No pass is spent on a byte that every key shares.
  proved require byte_varies(input, layer_low_place)
  claim result.input == input and result.done == 0
  claim every layer in 0..layers {
    result.next_slot[layer] == bucket_start(input, layer_low_place, layer)
  }

  var busiest = 0
  for layer, count in histogram {
    if count > histogram[busiest] { busiest = layer }
  }

  next_slot = bucket_starts(histogram, input, proof_only(layer_low_place))
  LayerPass { input, next_slot, busiest: u8(busiest) }
}

// Takes a chunk of words that have one material.
simd fn LayerPass.put(
  edit self,
  words: [u32],
  chunk: ProofOnly<List<DrawCall>>,
  material: u16,
  edit calls: [DrawCall],
) {
  require words.size <= chunk_size
  proved require stand_for(words, chunk, material), has_at(@input, @done, chunk), @has_filled(calls)
  claim @input == old @input and @done == old @done + words.size and @has_filled(calls)
  claim never panics

  spec goal = after_pass(@input, layer_low_place)
  spec run = bucket(chunk, layer_low_place, @busiest)
  spec rest = off_layer(chunk, @busiest)
  proof {
    chunk_goes_to_next_slots(@input, @done, chunk, @next_slot)
    splitting_words_splits_calls(chunk, @busiest)
    rest_keeps_other_layers(chunk, @busiest)
    parts_of_chunk(words, chunk, material, @busiest)
  }

  // Most materials are used either just on the ground or just above it, and need no splitting.
  busiest = @busiest
  run_size = words.count(word => layer_of(word) == busiest)
  start = @next_slot[busiest]
  prove has_at(goal, start, run)
  spec before = calls
  spec slots_before = @next_slot
  @next_slot[busiest] = start + run_size
  proof rest_goes_next(chunk, goal, slots_before, @next_slot, busiest)
  if run_size == 0 {
    scatter_by_layer(words, chunk, material, edit calls, proof_only(goal), edit @next_slot)
  } else if run_size == words.size {
    copy_run(words, chunk, busiest, material, edit calls[start..start + run_size])

    // The run has filled the slots that its layer moved past.
    proof run_fills_its_slots(before, calls, goal, slots_before, @next_slot, busiest)
  } else {
    split(words, busiest, edit @on_busiest, edit @elsewhere)
    copy_run(
      @on_busiest[..run_size],
      proof_only(run),
      busiest,
      material,
      edit calls[start..start + run_size],
    )

    // Here too, the run has filled its slots before the rest is scattered.
    proof run_fills_its_slots(before, calls, goal, slots_before, @next_slot, busiest)
    scatter_by_layer(
      @elsewhere[..words.size - run_size],
      proof_only(rest),
      material,
      edit calls,
      proof_only(goal),
      edit @next_slot,
    )
  }

  @done = proof_only(@done + words.size)
}

spec fn with_layer(words: [u32], layer: Int) -> [u32] {
  words.filter(word => layer_of(word) == layer)
}

spec fn without_layer(words: [u32], layer: Int) -> [u32] {
  words.filter(word => layer_of(word) != layer)
}

simd fn split(words: [u32], layer: u8, edit on_layer: Chunk, edit elsewhere: Chunk) {
  spec run_size = with_layer(words, layer).size
  require words.size <= chunk_size
  claim on_layer[..run_size] == with_layer(words, layer)
  claim elsewhere[..words.size - run_size] == without_layer(words, layer)
  claim never panics

  var on: Size = 0, off: Size = 0, at: Size = 0
  while at + row_size <= words.size {
    invariant on + off == at <= words.size
    invariant on_layer[..on] == with_layer(words[..at], layer)
    invariant elsewhere[..off] == without_layer(words[..at], layer)

    row = rows.load(words, at)
    lanes = rows.lanes_where(k => layer_of(row[k]) == layer)
    proof rows.lanes_are_a_filter(row, lanes, row_size, word => layer_of(word) == layer)
    prove every k in 0..row_size { rows.has_lane(~lanes, k) != rows.has_lane(lanes, k) }
    proof rows.lanes_are_a_filter(row, ~lanes, row_size, word => layer_of(word) != layer)
    prove words[..at + row_size] == words[..at] + row
    on += rows.store_lanes(row, lanes, edit on_layer, on)
    off += rows.store_lanes(row, ~lanes, edit elsewhere, off)
    at += row_size
  }

  for k, word in words[at..] {
    invariant on + off == at + k
    invariant on_layer[..on] == with_layer(words[..at + k], layer)
    invariant elsewhere[..off] == without_layer(words[..at + k], layer)

    prove words[..at + k + 1] == words[..at + k] + [word]
    on_layer[on] = word
    elsewhere[off] = word
    on += Int(layer_of(word) == layer)
    off += Int(layer_of(word) != layer)
  }
}

simd fn copy_run(
  words: [u32],
  run: ProofOnly<List<DrawCall>>,
  layer: u8,
  material: u16,
  edit calls: [DrawCall],
) {
  require calls.size == words.size
  proved require stand_for(words, run, material),
    every call in run { digit(call, layer_low_place) == layer }
  claim calls == run

  for i in 0..words.size { calls[i] = call_of(words[i], layer, material) }
}

// On each layer, the chunk's calls are the ones that belong in the next slots.
spec fn go_next(chunk: [DrawCall], goal: [DrawCall], next_slot: [Int; 257]) -> Bool {
  every layer in 0..layers {
    has_at(goal, next_slot[layer], bucket(chunk, layer_low_place, layer))
  }
}

simd fn scatter_by_layer(
  words: [u32],
  chunk: ProofOnly<List<DrawCall>>,
  material: u16,
  edit calls: [DrawCall],
  goal: ProofOnly<List<DrawCall>>,
  edit next_slot: [Int; 257],
) {
  proved require stand_for(words, chunk, material), go_next(chunk, goal, next_slot)
  proved require is_filled(calls, goal, next_slot)
  claim is_filled(calls, goal, next_slot)
  claim every layer in 0..layers {
    next_slot[layer] == (old next_slot)[layer] + bucket_size(chunk, layer_low_place, layer)
  }

  for i, word in words {
    invariant every each in 0..layers {
      next_slot[each] == (old next_slot)[each] + bucket_size(chunk[..i], layer_low_place, each)
    }

    proof {
      word_has_the_call(chunk[i])
      model.call_is_in_its_bucket(chunk, layer_low_place, i)
    }

    layer = layer_of(word)
    slot = next_slot[layer]

    // Each call is written to its final slot, so no write can spoil an earlier one.
    prove 0 <= slot < goal.size and goal[slot] == chunk[i]
    calls[slot] = call_of(word, layer, material)
    next_slot[layer] = slot + 1
    calls.prefetch(slot + 4)
  }
}
