// Why moving words is as good as moving the calls that they stand for.

part of narrow

proof fn word_has_the_call(call: DrawCall) {
  require fits_a_word(call)
  claim high_byte_of(model_word(call)) == digit(call, material_high_place)
  claim layer_of(model_word(call)) == digit(call, layer_low_place)
  claim call_of(
    model_word(call),
    layer_of(model_word(call)),
    u16(256 * digit(call, material_high_place) + digit(call, material_low_place)),
  ) == call
}

proof fn picking_words_picks_calls(calls: [DrawCall], high: Int) {
  require every call in calls { fits_a_word(call) }
  decreases calls.size
  claim with_high_byte(model_words(calls), high)
    == model_words(bucket(calls, material_high_place, high))

  if calls.last() is some(call) {
    earlier = calls[..calls.size - 1]
    picking_words_picks_calls(earlier, high)
    word_has_the_call(call)
    prove model_words(calls) == model_words(earlier) + [model_word(call)]
  }
}

spec fn off_layer(calls: [DrawCall], layer: Int) -> [DrawCall] {
  calls.filter(call => digit(call, layer_low_place) != layer)
}

proof fn splitting_words_splits_calls(calls: [DrawCall], layer: Int) {
  require every call in calls { fits_a_word(call) }
  decreases calls.size
  claim with_layer(model_words(calls), layer) == model_words(bucket(calls, layer_low_place, layer))
  claim without_layer(model_words(calls), layer) == model_words(off_layer(calls, layer))

  if calls.last() is some(call) {
    earlier = calls[..calls.size - 1]
    splitting_words_splits_calls(earlier, layer)
    word_has_the_call(call)
    prove model_words(calls) == model_words(earlier) + [model_word(call)]
  }
}

// The depth, the kind and the layer's high byte are 0 in every small key.
proof fn three_passes_are_enough(calls: [DrawCall]) {
  require every call in calls { has_small_key(call) }
  claim after_pass(
    after_pass(after_pass(calls, material_low_place), material_high_place),
    layer_low_place,
  ) == after_passes(calls, key_bytes)
  claim is_permutation(after_passes(calls, key_bytes), calls)
  claim varying_bytes(calls, key_bytes)
    == Int(byte_varies(calls, material_low_place))
      + Int(byte_varies(calls, material_high_place))
      + Int(byte_varies(calls, layer_low_place))

  first = after_pass(calls, material_low_place)
  second = after_pass(first, material_high_place)
  model.pass_is_a_permutation(calls, material_low_place)
  model.pass_is_a_permutation(first, material_high_place)
  model.pass_is_a_permutation(second, layer_low_place)

  // The depth's three bytes come first, and change nothing.
  prove after_passes(calls, 3) == calls and varying_bytes(calls, 3) == 0
  zero_byte_needs_no_pass(calls, kind_place)
  zero_byte_needs_no_pass(second, kind_place)

  // The layer's high byte comes last, and it neither counts as a pass nor changes anything.
  zero_byte_needs_no_pass(calls, layer_high_place)
  zero_byte_needs_no_pass(after_pass(second, layer_low_place), layer_high_place)
}

proof fn zero_byte_needs_no_pass(calls: [DrawCall], place: BytePlace) {
  require is_zero_place(place), every call in calls { has_small_key(call) }
  claim not byte_varies(calls, place) and after_pass(calls, place) == calls

  model.constant_byte_needs_no_pass(calls, place)
}
