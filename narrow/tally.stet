// The opening pass for a frame that may suit the narrow passes.

part of narrow

spec fn material_count(calls: [DrawCall], high: Int, low: Int) -> Int {
  calls.count(
    call => digit(call, material_high_place) == high and digit(call, material_low_place) == low
  )
}

// Neighbouring calls often share a layer or a material, and then each increment has to wait for the
// one before. Taking turns between several tables lets those waits overlap.
type Tables {
  by_material: [[u32; materials]; 2] = [[0; materials]; 2],
  by_layer: [[u32; layers]; 4] = [[0; layers]; 4],
}

spec fn Tables.have_counted(self, calls: [DrawCall]) -> Bool {
  (every call in calls { has_small_key(call) })
    and (every material in 0..materials {
      @by_material[0][material] + @by_material[1][material]
        == material_count(calls, material / 256, material % 256)
    })
    and every layer in 0..layers {
      @by_layer[0][layer] + @by_layer[1][layer] + @by_layer[2][layer] + @by_layer[3][layer]
        == bucket_size(calls, layer_low_place, layer)
    }
}

inline fn Tables.count(edit self, call: DrawCall, turn: Size, earlier: ProofOnly<List<DrawCall>>) {
  proved require has_small_key(call), earlier.size < max_calls, @have_counted(earlier)
  claim @have_counted(earlier + [call])

  @by_material[turn % 2][call.key.base % materials] += 1
  @by_layer[turn % 4][byte_of(call, layer_low_place)] += 1
}

// The counts of a frame's first `size` calls. One count of a material serves both of its bytes.
pub type Tally {
  pub readonly size: Size = 0,
  pub readonly counted: ProofOnly<List<DrawCall>> = proof_only([]),
  id_bits: u32 = 0,
  tables: Tables = Tables {},
}
  claim @size == @counted.size <= max_calls
  claim @tables.have_counted(@counted)
  claim every call in @counted { call.id <= @id_bits }

// Takes the words of one key, or of several ORed together.
fn are_small(bases: u32, extras: u32) -> Bool { ((bases & wide_key_bits) | extras) == 0 }

// Counts the calls up to the first whose key is too large for a word.
pub simd fn Tally.of(calls: [DrawCall]) -> Tally {
  require calls.size <= max_calls
  claim result.size <= calls.size and result.counted == calls[..result.size]
  claim result.size == calls.size or not has_small_key(calls[result.size])
  claim never panics

  var tally = Tally {}, at: Size = 0, id_bits: u32 = 0
  while at + row_size <= calls.size {
    // The tables and `id_bits` cover the calls before `at`, here and in the next loop.
    invariant at <= calls.size and tally.tables.have_counted(calls[..at])
    invariant every i in 0..at { calls[i].id <= id_bits }

    prefetch_ahead(calls, at)
    row = calls[at..at + row_size]
    var bases: u32 = 0, extras: u32 = 0
    for k in 0..row_size {
      invariant not are_small(bases, extras) or every i in 0..k { has_small_key(row[i]) }

      proof mask_finds_wide_keys(bases, extras, row[k])  // One test at the end covers the row.
      bases |= row[k].key.base
      extras |= row[k].key.extra
    }

    if not are_small(bases, extras) { break }
    prove every i in at..at + row_size { has_small_key(calls[i]) }  // The whole row passed.
    for k in 0..row_size {
      invariant tally.tables.have_counted(calls[..at + k])       // Part of the row is counted.
      invariant every i in 0..at + k { calls[i].id <= id_bits }  // An OR can only add bits.

      prove calls[..at + k + 1] == calls[..at + k] + [row[k]]  // One more call is counted.
      tally.tables.count(row[k], turn: k, earlier: proof_only(calls[..at + k]))
      id_bits |= row[k].id
    }

    at += row_size
  }

  while at < calls.size and are_small(calls[at].key.base, calls[at].key.extra) {
    invariant at <= calls.size and tally.tables.have_counted(calls[..at])
    invariant every i in 0..at { calls[i].id <= id_bits }  // An OR can only add bits.

    proof mask_finds_wide_keys(0, 0, calls[at])
    prove calls[..at + 1] == calls[..at] + [calls[at]]  // One more call is counted.
    tally.tables.count(calls[at], turn: 0, earlier: proof_only(calls[..at]))
    id_bits |= calls[at].id
    at += 1
  }

  proof if at < calls.size { mask_finds_wide_keys(0, 0, calls[at]) }  // That's why it stopped.
  tally.size = at
  tally.counted = proof_only(calls[..at])
  tally.id_bits = id_bits
  tally
}

fn Tally.calls_with(self, material: Int) -> Int {
  require 0 <= material < materials
  claim result == material_count(@counted, material / 256, material % 256)

  Int(@tables.by_material[0][material]) + @tables.by_material[1][material]
}

pub simd fn Tally.materials_used(self) -> Int {
  claim 0 <= result <= materials

  var used = 0
  for material in 0..materials { used += Int(@calls_with(material) > 0) }
  used
}

// Puts the counts in histograms that have none yet.
pub simd fn Tally.fill_in(self, edit histograms: Histograms) {
  proved require are_histograms(histograms, [])
  claim are_histograms(histograms, @counted)
  claim never panics

  for place in 0..key_bytes {
    if is_zero_place(place) { histograms[place][0] = @size }
  }

  (lows, highs) = @material_histograms()
  histograms[material_low_place] = lows
  histograms[material_high_place] = highs
  histograms[layer_low_place] = @layer_histogram()
  prove every place in 0..key_bytes {
    not is_zero_place(place) or is_histogram(histograms[place], @counted, place)
  } by {
    if is_zero_place(place) { zero_byte_has_one_bucket(@counted, place) }
  }
}

// The histograms of the material's low and high bytes.
inline fn Tally.material_histograms(self) -> (Histogram, Histogram) {
  claim is_histogram(result.0, @counted, material_low_place)
  claim is_histogram(result.1, @counted, material_high_place)

  var lows = [0; 256], highs = [0; 256]
  for high in 0..materials / 256 {
    invariant every v in 0..256 { lows[v] == count_of_highs_below(@counted, high, v) }

    // Each high byte's count is finished in its own turn.
    invariant every v in 0..256 {
      highs[v] == if v < high { bucket_size(@counted, material_high_place, v) } else { 0 }
    }

    var total = 0
    for low in 0..256 {
      invariant every v in 0..256 {
        lows[v] == count_of_highs_below(@counted, high + Int(v < low), v)
      }

      invariant total == count_of_lows_below(@counted, high, low)

      count = @calls_with(256 * high + low)
      proof material_counts_add_up(@counted, high, low)
      lows[low] += count
      total += count
    }

    highs[high] = total
  }

  (lows, highs)
}

// Adds up the tables that took turns to count the layers.
inline fn Tally.layer_histogram(self) -> Histogram {
  claim is_histogram(result, @counted, layer_low_place)

  var on_layers = [0; layers]
  for turn, counts in @tables.by_layer {
    invariant every v in 0..layers { on_layers[v] == @tables.layer_count(turn, v) }

    for layer in 0..layers { on_layers[layer] += counts[layer] }
  }

  on_layers
}
