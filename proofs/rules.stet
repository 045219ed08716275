// Why the model's passes give the rules that `Sorter.sort` states in terms of a key's parts.

part of drawsort

proof fn nothing_is_drawn_too_early(calls: [DrawCall]) {
  spec sorted = calls.sorted_by(call => key.rank(call.key))
  claim every later in 0..sorted.size {
    every earlier in 0..later { may_go_before(sorted[earlier].key, sorted[later].key) }
  }
}

proof fn digit_is_sort_byte(call: DrawCall, place: Int) {
  require 0 <= place < 8
  claim model.digit(call, place) == sort_byte(call.key, place)

  // Every kind keeps the five bytes that order it in the same bits.
  prove order_in_kind(call.key)
    == Int(call.key.base) % 65_536 * 16_777_216 + key.sorted_extra(call.key) % 16_777_216
}

proof fn places_are_bytes_of_parts(calls: [DrawCall], bytes: Int) {
  require bytes <= 8
  decreases bytes
  claim model.varying_bytes(calls, bytes) == differing_bytes(calls, bytes)

  if bytes > 0 {
    places_are_bytes_of_parts(calls, bytes - 1)
    prove every call in calls {
      model.digit(call, bytes - 1) == sort_byte(call.key, bytes - 1)
    } by {
      digit_is_sort_byte(call, bytes - 1)
    }
  }
}

proof fn equal_keys_keep_their_order(calls: [DrawCall], shared: Key) {
  claim model.after_passes(calls, 8).filter(call => call.key == shared)
    == calls.filter(call => call.key == shared)

  model.passes_keep_ties(calls, 8, call => call.key == shared, DrawCall { key: shared, id: 0 })
}

proof fn overlays_keep_their_order(calls: [DrawCall], layer: Int) {
  claim overlays_on(model.after_passes(calls, 8), layer) == overlays_on(calls, layer)

  one = DrawCall { key: key.of_bits(u32(layer.floor_mod(65_536) * 65_536), 2 << 24), id: 0 }
  model.passes_keep_ties(
    calls,
    8,
    call => call.key.kind() == :overlay and call.key.layer() == layer,
    one,
  )
}

proof fn batches_draw_their_calls(batches: [Batch], calls: [DrawCall], size: Int) {
  require 0 <= size <= calls.size, lie_end_to_end(batches, size)
  require every each in batches { is_run_of(each, calls) }
  decreases batches.size
  claim drawn_by(batches, calls)
    == calls[..size].map(call => (call.key.kind(), call.key.material(), call))

  if batches.last() is some(final) {
    batches_draw_their_calls(batches[..batches.size - 1], calls, final.start)
  }
}
