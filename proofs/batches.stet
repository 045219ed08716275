// Why the batches reach the third pass in the second's order, though that's never written out.

part of narrow

// The calls with this material are the next that the second pass would write.
proof fn material_comes_next(calls: [DrawCall], high: Int, low: Int) {
  require 0 <= high < 256, 0 <= low < 256, every call in calls { fits_a_word(call) }

  spec first = after_pass(calls, 0)
  spec from = bucket_start(calls, 0, low)
  spec to = bucket_start(calls, 0, low + 1)
  spec originals = bucket(calls, 0, low)
  spec count = material_count(calls, high, low)
  claim from <= to and words_for(first)[from..to] == words_for(originals)
  claim every call in originals { fits_a_word(call) }
  claim count == bucket_size(originals, 1, high)
  claim slot_for(first, 1, to, high) == slot_for(first, 1, from, high) + count
  claim has_at(after_pass(first, 1), slot_for(first, 1, from, high), bucket(originals, 1, high))
  claim if 0 < count < originals.size { byte_varies(calls, 1) }

  model.pass_has_bucket(calls, 0, low)
  model.stretch_goes_to_its_slots(first, 1, from, to, high)
}

proof fn batch_comes_next(
  calls: [DrawCall],
  from: Int,
  to: Int,
  high: Int,
  second: [DrawCall],
  start: Int,
) {
  require 0 <= from <= to <= calls.size, every call in calls { fits_a_word(call) }
  require has_at(second, start, bucket(calls, 1, high))

  spec wanted = bucket(calls[from..to], 1, high)
  claim bucket_size(calls[..to], 1, high) == bucket_size(calls[..from], 1, high) + wanted.size
  claim has_at(second, start + bucket_size(calls[..from], 1, high), wanted)
  claim with_high_byte(words_for(calls)[from..to], high) == words_for(wanted)
  claim if bucket_size(calls, 1, high) == calls.size {
    words_for(calls)[from..to] == words_for(wanted)
  }

  model.stretch_is_in_its_bucket(calls, 1, from, to, high)
  picking_words_picks_calls(calls[from..to], high)
}

proof fn batch_goes_to_next_slots(
  input: [DrawCall],
  done: Int,
  batch: [DrawCall],
  next_slot: [Int; 257],
) {
  require has_at(input, done, batch)
  require every layer in 0..layers { next_slot[layer] == slot_for(input, 2, done, layer) }
  claim go_next(batch, after_pass(input, 2), next_slot)
  claim every layer in 0..layers {
    slot_for(input, 2, done + batch.size, layer) == next_slot[layer] + bucket_size(batch, 2, layer)
  }

  prove every layer in 0..layers {
    has_at(after_pass(input, 2), next_slot[layer], bucket(batch, 2, layer))
      and slot_for(input, 2, done + batch.size, layer)
        == next_slot[layer] + bucket_size(batch, 2, layer)
  } by {
    model.stretch_goes_to_its_slots(input, 2, done, done + batch.size, layer)
  }
}

proof fn rest_keeps_other_layers(batch: [DrawCall], busiest: Int) {
  claim every layer in 0..layers {
    bucket(off_layer(batch, busiest), 2, layer)
      == if layer == busiest { [] } else { bucket(batch, 2, layer) }
  }

  claim off_layer(batch, busiest).size + bucket(batch, 2, busiest).size == batch.size
}

// How many values below the limit the material's high byte takes.
spec fn high_bytes_below(calls: [DrawCall], limit: Int) -> Int {
  decreases limit
  claim result >= 0
  claim (result > 0) == any call in calls { digit(call, 1) < limit }
  claim (result > 1) == any a in calls {
    any b in calls { digit(a, 1) < digit(b, 1) < limit }
  }

  if limit <= 0 { return 0 }
  high_bytes_below(calls, limit - 1) + Int(bucket_size(calls, 1, limit - 1) > 0)
}

proof fn one_high_byte_is_constant(calls: [DrawCall]) {
  require every call in calls { fits_a_word(call) }
  claim (high_bytes_below(calls, materials / 256) > 1) == byte_varies(calls, 1)
  claim bucket_start(after_pass(calls, 0), 1, materials / 256) == calls.size

  model.pass_is_a_permutation(calls, 0)
}
