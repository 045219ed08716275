// Why a tally of materials and layers gives the histograms of all eight bytes.

part of narrow

proof fn mask_finds_wide_keys(bases: u32, extras: u32, call: DrawCall) {
  claim are_small(bases | call.key.base, extras | call.key.extra)
    == (are_small(bases, extras) and has_small_key(call))
}

spec fn count_of_highs_below(calls: [DrawCall], high: Int, low: Int) -> Int {
  calls.count(
    call => digit(call, material_high_place) < high and digit(call, material_low_place) == low
  )
}

spec fn count_of_lows_below(calls: [DrawCall], high: Int, low: Int) -> Int {
  calls.count(
    call => digit(call, material_high_place) == high and digit(call, material_low_place) < low
  )
}

proof fn material_counts_add_up(calls: [DrawCall], high: Int, low: Int) {
  claim count_of_highs_below(calls, high + 1, low)
    == count_of_highs_below(calls, high, low) + material_count(calls, high, low)
  claim count_of_lows_below(calls, high, low + 1)
    == count_of_lows_below(calls, high, low) + material_count(calls, high, low)
}

// What the first few of the four tables have counted on a layer.
spec fn Tables.layer_count(self, turns: Int, layer: Int) -> Int {
  require 0 <= layer < layers

  (if turns > 0 { Int(@by_layer[0][layer]) } else { 0 })
    + (if turns > 1 { Int(@by_layer[1][layer]) } else { 0 })
    + (if turns > 2 { Int(@by_layer[2][layer]) } else { 0 })
    + (if turns > 3 { Int(@by_layer[3][layer]) } else { 0 })
}

proof fn zero_byte_has_one_bucket(calls: [DrawCall], place: BytePlace) {
  require is_zero_place(place), every call in calls { has_small_key(call) }
  claim every value in 0..256 {
    bucket_size(calls, place, value) == if value == 0 { calls.size } else { 0 }
  }
}
