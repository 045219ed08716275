// The passes for a large frame of small keys, which is what a game usually has. They carry each
// call in one word, so there's half as much to move, and it's likelier to stay in the cache.
//
//     bits 31 to 11   id
//     bits 10 to 8    the material's high byte
//     bits 7 to 0     layer
//
// The material's low byte is left out. The first pass sorts by it, and from then on it's known from
// the bucket that a word is in.

import ./call { DrawCall }
import ./histogram { Histograms, bucket_starts }
import ./key
import ./rows { row_size }

const layers = 256
const materials = 2048

const layer_field = u32(layers - 1)
const high_byte_field = u32(materials - 256)
const id_shift = 11

// A word has room for this many ids.
pub const max_calls = 1 << (32 - id_shift)

// The key's bits that a word has no room for.
const wide_key_bits = ~((layer_field << 16) | u32(materials - 1))

// The last two passes hand on this many words at a time, which stay in the nearest cache.
const batch_size = 1024

type Batch = [u32; batch_size + row_size]

// The counts of a frame's first `size` calls. One count of a material serves both of its bytes.
//
// Neighbouring calls often share a layer or a material, and then each increment has to wait for the
// one before. Taking turns between several tables lets those waits overlap.
pub type Tally {
  pub readonly size: Size = 0,
  id_bits: u32 = 0,
  by_material: [[u32; materials]; 2] = [[0; materials]; 2],
  by_layer: [[u32; layers]; 4] = [[0; layers]; 4],
}

// Counts the calls up to the first whose key is too large for a word.
pub simd fn Tally.of(calls: [DrawCall]) -> Tally {
  require calls.size <= max_calls

  var tally = Tally {}, at: Size = 0, id_bits = [u32(0); row_size]
  while at + row_size <= calls.size {
    calls.prefetch(at + 128)
    row = calls[at..at + row_size]
    if rows.lanes_where(k => not fits(row[k].key)) != 0 { break }
    for k in 0..row_size { id_bits[k] |= row[k].id }
    for k in 0..row_size { tally.count(row[k].key, k) }
    at += row_size
  }

  for bits in id_bits { tally.id_bits |= bits }
  while at < calls.size and fits(calls[at].key) {
    tally.id_bits |= calls[at].id
    tally.count(calls[at].key, 0)
    at += 1
  }

  tally.size = at
  tally
}

fn fits(call_key: key.Key) -> Bool { (call_key.bits & wide_key_bits) == 0 }

// The key has to fit.
inline fn Tally.count(edit self, call_key: key.Key, turn: Size) {
  @by_material[turn % 2][call_key.bits % materials] += 1
  @by_layer[turn % 4][u8.wrap(call_key.bits >> 16)] += 1
}

fn Tally.calls_with(self, material: Int) -> Int {
  Int(@by_material[0][material]) + @by_material[1][material]
}

pub fn Tally.ids_fit(self) -> Bool { @id_bits < max_calls }

pub simd fn Tally.histograms(self) -> Histograms {
  var histograms = [[0; 256]; 4]
  for high in 0..materials / 256 {
    var total = 0
    for low in 0..256 {
      count = @calls_with(256 * high + low)
      histograms[0][low] += count
      total += count
    }

    histograms[1][high] = total
  }

  for counts in @by_layer {
    for layer in 0..layers { histograms[2][layer] += counts[layer] }
  }

  histograms[3][0] = @size
  histograms
}

// Sorts calls that were all counted in the tally, and whose ids fit.
pub simd fn sort(edit calls: [DrawCall], edit words: [u32], tally: Tally, histograms: Histograms) {
  require words.size == calls.size, tally.size == calls.size, tally.ids_fit()

  starts = bucket_starts(histograms[0])
  scatter_by_low_byte(calls, edit words, starts)

  // The second pass takes the high byte's few values in turn, and picks each one's words out of the
  // buckets, keeping their order. It hands them straight to the third, so it needs no space.
  var next_slot = bucket_starts(histograms[2]), picked: Batch = [0; batch_size + row_size]
  for high in 0..materials / 256 {
    if histograms[1][high] == 0 { continue }
    for low in 0..256 {
      material = 256 * high + low
      count = tally.calls_with(material)
      if count == 0 { continue }
      bucket = words[starts[low]..starts[low + 1]]
      for batch in bucket.chunks(batch_size) {
        matching = if count == bucket.size {
          batch
        } else {
          size = pick_high_byte(batch, u8(high), edit picked)
          picked[..size]
        }

        scatter_by_layer(matching, u16(material), edit calls, edit next_slot)
      }
    }
  }
}

// The first pass.
simd fn scatter_by_low_byte(calls: [DrawCall], edit words: [u32], starts: [Int; 257]) {
  var next_slot = starts, at: Size = 0
  while at + row_size <= calls.size {
    calls.prefetch(at + 128)
    for k in 0..row_size { put_word(calls[at + k], edit words, edit next_slot) }
    at += row_size
  }

  for call in calls[at..] { put_word(call, edit words, edit next_slot) }
}

inline fn put_word(call: DrawCall, edit words: [u32], edit next_slot: [Int; 257]) {
  bits = call.key.bits
  slot = next_slot[u8.wrap(bits)]
  words[slot] = (call.id << id_shift) | (bits & high_byte_field) | (bits >> 16)
  next_slot[u8.wrap(bits)] = slot + 1
  words.prefetch(slot + 8)
}

// The second pass, on one batch. Returns how many words it picked.
simd fn pick_high_byte(words: [u32], high: u8, edit picked: Batch) -> Size {
  wanted = u32(high) << 8
  var size: Size = 0, at: Size = 0
  while at + row_size <= words.size {
    row = rows.load(words, at)
    lanes = rows.lanes_where(k => (row[k] & high_byte_field) == wanted)
    size += rows.store_lanes(row, lanes, edit picked, size)
    at += row_size
  }

  for word in words[at..] {
    picked[size] = word
    size += Int((word & high_byte_field) == wanted)
  }

  size
}

// The third pass, on words of one material. It makes them into calls again.
simd fn scatter_by_layer(
  words: [u32],
  material: u16,
  edit calls: [DrawCall],
  edit next_slot: [Int; 257],
) {
  for word in words {
    layer = u8.wrap(word)
    slot = next_slot[layer]
    calls[slot] = call_of(word, layer, material)
    next_slot[layer] = slot + 1
    calls.prefetch(slot + 4)
  }
}

inline fn call_of(word: u32, layer: u8, material: u16) -> DrawCall {
  DrawCall { key: key.of_bits((u32(layer) << 16) | material), id: word >> id_shift }
}
