// Why the chunks reach the third pass in the second's order, though that's never written out.

part of narrow

// The calls with this material are the next that the second pass would write.
proof fn material_comes_next(calls: [DrawCall], high: Int, low: Int) {
  require 0 <= high < 256, 0 <= low < 256, every call in calls { fits_a_word(call) }

  spec first = after_pass(calls, material_low_place)
  spec from = bucket_start(calls, material_low_place, low)
  spec to = bucket_start(calls, material_low_place, low + 1)
  spec originals = bucket(calls, material_low_place, low)
  spec count = material_count(calls, high, low)
  claim from <= to and model_words(first)[from..to] == model_words(originals)
  claim every call in originals { fits_a_word(call) }
  claim count == bucket_size(originals, material_high_place, high)
  claim slot_for(first, material_high_place, to, high)
    == slot_for(first, material_high_place, from, high) + count
  claim has_at(
    after_pass(first, material_high_place),
    slot_for(first, material_high_place, from, high),
    bucket(originals, material_high_place, high),
  )
  claim if 0 < count < originals.size { byte_varies(calls, material_high_place) }

  // The low byte's bucket is a stretch of the first pass.
  model.pass_has_bucket(calls, material_low_place, low)
  words_of_stretch(first, from, to)   // So are its words.
  prove first[from..to] == originals  // The second pass reads that stretch.
  model.stretch_goes_to_its_slots(first, material_high_place, from, to, high)

  // The material is one high byte's share of it.
  material_is_a_bucket_of_a_bucket(calls, high, low)

  // If that share is neither all nor none, two calls differ in their high bytes.
  if 0 < count < originals.size { mixed_bucket_varies(calls, high, low) }
}

proof fn chunk_comes_next(
  calls: [DrawCall],
  from: Int,
  to: Int,
  high: Int,
  second: [DrawCall],
  start: Int,
) {
  require 0 <= from <= to <= calls.size, every call in calls { fits_a_word(call) }
  require has_at(second, start, bucket(calls, material_high_place, high))

  spec wanted = bucket(calls[from..to], material_high_place, high)
  claim bucket_size(calls[..to], material_high_place, high)
    == bucket_size(calls[..from], material_high_place, high) + wanted.size
  claim has_at(second, start + bucket_size(calls[..from], material_high_place, high), wanted)
  claim with_high_byte(model_words(calls)[from..to], high) == model_words(wanted)
  claim if bucket_size(calls, material_high_place, high) == calls.size {
    model_words(calls)[from..to] == model_words(wanted)
  }

  // The chunk's share is a piece of the bucket's.
  model.stretch_is_in_its_bucket(calls, material_high_place, from, to, high)

  // That in turn is a piece of the second pass.
  piece_of_piece(
    second,
    start,
    bucket(calls, material_high_place, high),
    bucket_size(calls[..from], material_high_place, high),
    wanted,
  )

  // The same goes for their words.
  words_of_stretch(calls, from, to)
  picking_words_picks_calls(calls[from..to], high)

  // A bucket with one material needs no picking.
  if bucket_size(calls, material_high_place, high) == calls.size {
    full_bucket_has_all(calls, from, to, high)
  }
}

proof fn piece_of_piece(
  whole: [DrawCall],
  start: Int,
  piece: [DrawCall],
  offset: Int,
  inner: [DrawCall],
) {
  require has_at(whole, start, piece), has_at(piece, offset, inner)
  claim has_at(whole, start + offset, inner)
}

proof fn words_of_stretch(calls: [DrawCall], from: Int, to: Int) {
  require 0 <= from <= to <= calls.size
  claim model_words(calls)[from..to] == model_words(calls[from..to])
}

proof fn full_bucket_has_all(calls: [DrawCall], from: Int, to: Int, high: Int) {
  require 0 <= from <= to <= calls.size, bucket_size(calls, material_high_place, high) == calls.size
  claim bucket(calls[from..to], material_high_place, high) == calls[from..to]

  // So the filter drops nothing.
  prove every call in calls { digit(call, material_high_place) == high }
}

proof fn material_is_a_bucket_of_a_bucket(calls: [DrawCall], high: Int, low: Int) {
  claim material_count(calls, high, low)
    == bucket_size(bucket(calls, material_low_place, low), material_high_place, high)
}

proof fn mixed_bucket_varies(calls: [DrawCall], high: Int, low: Int) {
  require 0
    < bucket_size(bucket(calls, material_low_place, low), material_high_place, high)
    < bucket(calls, material_low_place, low).size
  claim byte_varies(calls, material_high_place)
}

proof fn chunk_goes_to_next_slots(
  input: [DrawCall],
  done: Int,
  chunk: [DrawCall],
  next_slot: [Int; 257],
) {
  require has_at(input, done, chunk)
  require every layer in 0..layers {
    next_slot[layer] == slot_for(input, layer_low_place, done, layer)
  }

  claim go_next(chunk, after_pass(input, layer_low_place), next_slot)
  claim every layer in 0..layers {
    slot_for(input, layer_low_place, done + chunk.size, layer)
      == next_slot[layer] + bucket_size(chunk, layer_low_place, layer)
  }

  prove every layer in 0..layers {
    has_at(
      after_pass(input, layer_low_place),
      next_slot[layer],
      bucket(chunk, layer_low_place, layer),
    )
      and slot_for(input, layer_low_place, done + chunk.size, layer)
        == next_slot[layer] + bucket_size(chunk, layer_low_place, layer)
  } by {
    model.stretch_goes_to_its_slots(input, layer_low_place, done, done + chunk.size, layer)
  }
}

proof fn rest_keeps_other_layers(chunk: [DrawCall], busiest: Int) {
  claim every layer in 0..layers {
    bucket(off_layer(chunk, busiest), layer_low_place, layer)
      == if layer == busiest { [] } else { bucket(chunk, layer_low_place, layer) }
  }

  claim off_layer(chunk, busiest).size + bucket(chunk, layer_low_place, busiest).size == chunk.size
}

// How many values below the limit the material's high byte takes.
spec fn high_bytes_below(calls: [DrawCall], limit: Int) -> Int {
  decreases limit
  claim result >= 0
  claim (result > 0) == any call in calls { digit(call, material_high_place) < limit }
  claim (result > 1) == any a in calls {
    any b in calls {
      digit(a, material_high_place) < digit(b, material_high_place) < limit
    }
  }

  if limit <= 0 { return 0 }
  high_bytes_below(calls, limit - 1) + Int(bucket_size(calls, material_high_place, limit - 1) > 0)
}

proof fn one_high_byte_is_constant(calls: [DrawCall]) {
  require every call in calls { fits_a_word(call) }
  claim (high_bytes_below(calls, materials / 256) > 1) == byte_varies(calls, material_high_place)
  claim bucket_start(after_pass(calls, material_low_place), material_high_place, materials / 256)
    == calls.size

  model.pass_is_a_permutation(calls, material_low_place)
}

proof fn parts_of_chunk(words: [u32], chunk: [DrawCall], material: Int, busiest: Int) {
  require stand_for(words, chunk, material)

  spec run = bucket(chunk, layer_low_place, busiest)
  spec rest = off_layer(chunk, busiest)
  claim words.count(word => layer_of(word) == busiest) == run.size
  claim stand_for(model_words(run), run, material) and stand_for(model_words(rest), rest, material)
  claim if run.size == 0 { rest == chunk }
  claim if run.size == words.size { run == chunk }

  splitting_words_splits_calls(chunk, busiest)
}

// Only the busiest layer's next slot has changed.
spec fn moves_only(before: [Int; 257], after: [Int; 257], busiest: u8) -> Bool {
  every layer in 0..layers { layer == busiest or after[layer] == before[layer] }
}

proof fn rest_goes_next(
  chunk: [DrawCall],
  goal: [DrawCall],
  before: [Int; 257],
  after: [Int; 257],
  busiest: u8,
) {
  require go_next(chunk, goal, before), moves_only(before, after, busiest)
  require after[busiest] == before[busiest] + bucket_size(chunk, layer_low_place, busiest)
  claim go_next(off_layer(chunk, busiest), goal, after)

  rest_keeps_other_layers(chunk, busiest)
}

proof fn run_fills_its_slots(
  was: [DrawCall],
  now: [DrawCall],
  goal: [DrawCall],
  before: [Int; 257],
  after: [Int; 257],
  busiest: u8,
) {
  require is_filled(was, goal, before), moves_only(before, after, busiest), now.size == was.size
  require every slot in 0..now.size {
    now[slot] == if before[busiest] <= slot < after[busiest] { goal[slot] } else { was[slot] }
  }

  claim is_filled(now, goal, after)
}
