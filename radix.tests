import random
import ./key { Kind }
import ./plain { Sprite, calls_for, sorted_calls_for, varying_bytes }

const as_shipped = BreakEven {}

// With this, the narrow passes take every frame that they can, however small.
const prefer_narrow = BreakEven { calls: 0, calls_per_material: 0 }

data Outcome {
  calls: List<DrawCall>,
  passes: Int,
  words_used: Int,  // The scratch space is as it was from here on.
}

// The scratch space starts full of a word that mustn't turn up in the result.
fn outcome_of(
  take calls: List<DrawCall>,
  break_even: BreakEven,
  filler: u32 = 0xffff_ffff,
) -> Outcome {
  var scratch = List.filled(words_per_call * calls.size, filler)
  passes = sort(edit calls, edit scratch, break_even)
  words_used = if scratch.find_last_where(word => word != filler) is some(at) { at + 1 } else { 0 }
  Outcome { calls, passes, words_used }
}

// Also checks that each byte that varies got a pass, and no other, and that the result is the same
// if the narrow passes take frames of any size.
fn radix_sorted(sprites: [Sprite]) -> List<DrawCall> {
  outcomes =
    [prefer_narrow, as_shipped].map(break_even => outcome_of(calls_for(sprites), break_even))
  for outcome in outcomes { expect outcome.passes == varying_bytes(sprites) }
  expect outcomes[0].calls == outcomes[1].calls
  outcomes[0].calls
}

test "ground goes down before buildings, and ties keep their order" {
  roof = Sprite { layer: 1, material: 0 }
  grass = Sprite { layer: 0, material: 65_535 }
  road = Sprite { layer: 0, material: 3 }
  expect radix_sorted([roof, grass, road, roof, road]).map(call => call.id) == [2, 4, 1, 0, 3]
}

test "a frame may be empty" { expect radix_sorted([]).is_empty() }

test "any frame matches the plain sort" (sprites: List<Sprite>) {
  expect radix_sorted(sprites) == sorted_calls_for(sprites)
}

test "every frame of up to four calls, on either side of a byte's edge, matches the plain sort" {
  choices = [255, 256].flat_map(layer => [255, 256].map(material => Sprite {
    layer: u16(layer),
    material: u16(material),
  }))

  sprites = List.filled_by(each(1..=4), _ => choices[each(0..4)])
  expect radix_sorted(sprites) == sorted_calls_for(sprites)
}

// Each part has a few values, on either side of a byte's edge, so that many calls tie in each.
fn crowded_sprites(count: Size, seed: Int) -> List<Sprite> {
  var rng = random.new(seed)
  List.filled_by(count, _ => Sprite {
    layer: u16(255 + rng.below(2)),
    material: [u16(0), 255, 256, 65_535][rng.below(4)],
    depth: [0, 255, 256, 65_535, 65_536, 16_777_215][rng.below(6)],
    kind: Kind.all[rng.below(3)],
  })
}

test "a frame of all three kinds, with many ties, matches the plain sort" (count: u8, seed: u16) {
  sprites = crowded_sprites(count, seed)
  expect radix_sorted(sprites) == sorted_calls_for(sprites)
}

// The bytes are in the key's order, least significant first.
fn sprite_of(bytes: [u8]) -> Sprite {
  Sprite {
    layer: u16(bytes[6]) * 256 + bytes[5],
    material: u16(bytes[4]) * 256 + bytes[3],
    depth: (Int(bytes[2]) * 256 + bytes[1]) * 256 + bytes[0],
  }
}

test "the result is the same whichever bytes are skipped" {
  varying_places = each(0..128)  // One bit for each byte.
  shared_value = each(u8(0), 0x5a, 0xff)
  values = each(2, 256)  // With two, most keys tie. With 256, every bucket is used.
  var rng = random.new(varying_places)
  sprites = List.filled_by(600, _ => sprite_of(List.filled_by(7, place => {
    if ((varying_places >> place) & 1) == 1 { u8(rng.below(values)) } else { shared_value }
  })))

  expect varying_bytes(sprites) == u8(varying_places).count_ones()
  expect radix_sorted(sprites) == sorted_calls_for(sprites)
}

// This looks for a pass's traces, and doesn't rely on the number that `sort` returns.
test "a frame with just one key isn't moved at all" {
  size = each(1, 30, as_shipped.calls)
  calls = calls_for(List.filled(size, Sprite { layer: each(u16(3), 300), material: 700 }))
  expect outcome_of(calls, each(prefer_narrow, as_shipped)).words_used == 0
}

test "a frame of small keys gets no pass for a byte that they share" {
  varying_places = each(0..8)  // One bit for each byte, and the layer's high one is always 0.
  var sprites = small_sprites(100, seed: 6)
  for edit sprite in sprites {
    if (varying_places & 1) == 0 { sprite.material = sprite.material / 256 * 256 + 9 }
    if (varying_places & 2) == 0 { sprite.material = 3 * 256 + sprite.material % 256 }
    if (varying_places & 4) == 0 { sprite.layer = 9 }
  }

  expect varying_bytes(sprites) == u8(varying_places).count_ones()
  expect radix_sorted(sprites) == sorted_calls_for(sprites)
}

test "a byte isn't skipped if just one key differs in it" {
  var odd_one_out = [u8(9); 7], sprites = List.filled(each(258, 259), sprite_of([9; 7]))
  odd_one_out[each(0..7)] = each(u8(8), 10)
  sprites[each(0, 100, 128, 129, 257, sprites.size - 1)] = sprite_of(odd_one_out)
  expect varying_bytes(sprites) == 1
  expect radix_sorted(sprites) == sorted_calls_for(sprites)
}

// These fit the narrow passes. Half of the layers are one of two, and half of the materials share
// their low byte with others, so that there are many ties, and both pure and mixed buckets.
fn small_sprites(count: Size, seed: Int) -> List<Sprite> {
  var rng = random.new(seed)
  List.filled_by(count, _ => Sprite {
    layer: u16(if rng.chance(0.5) { 255 * rng.below(2) } else { rng.below(256) }),
    material: u16(if rng.chance(0.5) { 256 * rng.below(8) + 255 } else { rng.below(2048) }),
  })
}

test "any frame of small keys matches the plain sort" (count: u8, seed: u16) {
  sprites = small_sprites(count, seed)
  expect radix_sorted(sprites) == sorted_calls_for(sprites)
}

// The narrow passes read 21 calls as two rows of eight and five more. These are the ends of each.
const row_ends = [0, 7, 8, 15, 16, 20]

test "one call that's just small enough for a word, or that isn't, may come anywhere" {
  var sprites = small_sprites(21, seed: 1)
  usual = sprites[19]
  by_size = [(255, 2047), (256, 0), (0, 2048), (32_768, 0), (0, 32_768)].map(
    ((layer, material)) => Sprite { layer: u16(layer), material: u16(material) }
  )
  by_depth = List.filled_by(24, bit => Sprite { ..usual, depth: 1 << bit })
  by_kind = [Kind.translucent, Kind.overlay].flat_map(kind => {
    [0, 16_777_215].map(depth => Sprite { ..usual, kind, depth })
  })

  sprites[each(row_ends)] = each(by_size + by_depth + by_kind)
  expect radix_sorted(sprites) == sorted_calls_for(sprites)
}

// An id may be all ones, so here the scratch space starts as zeros.
fn expect_to_keep_ids(sprites: [Sprite], ids: [u32]) {
  var calls = calls_for(sprites), expected = sorted_calls_for(sprites)
  for edit call in calls { call.id = ids[call.id] }
  for edit call in expected { call.id = ids[call.id] }
  expect outcome_of(calls, prefer_narrow, filler: 0).calls == expected
}

test "one id that's just small enough for a word, or just too large, may come anywhere" {
  var ids = List.filled_by(21, position => u32(position))
  ids[each(row_ends)] = u32(each((1 << 21) - 1, 1 << 21, 0xffff_ffff))
  expect_to_keep_ids(small_sprites(21, seed: 2), ids)
}

test "any ids come back unchanged, and have no effect on the order" (ids: List<u32>, seed: u16) {
  expect_to_keep_ids(small_sprites(ids.size, seed), ids)
}

test "a bucket of small keys may end on either side of a chunk's edge" {
  high_bytes = each(1, 3)
  var sprites = small_sprites(each(1024, 1025, 1026, 2060), seed: 3)
  for i, edit sprite in sprites {
    sprite.material = u16(if i == 0 { 8 } else { 256 * (i % high_bytes) + 7 })
  }

  expect radix_sorted(sprites) == sorted_calls_for(sprites)
}

test "a material may be on the busiest layer in none, some or all of its calls" {
  busiest = u16(each(0, 100, 255))
  var sprites = small_sprites(each(96, 101), seed: 4)
  for i, edit sprite in sprites {
    sprite.material = [u16(5), 261, 6][i % 3]
    if i % 3 == 0 or (i % 3 == 1 and i % 5 < 2) {
      sprite.layer = busiest
    } else if sprite.layer == busiest {
      sprite.layer = 50
    }
  }

  expect radix_sorted(sprites) == sorted_calls_for(sprites)
}

test "a large frame matches the plain sort, with few materials or with too many to go narrow" {
  materials = u16(each(40, 2048))
  var sprites = small_sprites(as_shipped.calls, seed: 5)
  for edit sprite in sprites { sprite.material %= materials }
  used = narrow.Tally.of(calls_for(sprites)).materials_used()
  expect (sprites.size >= as_shipped.calls_per_material * used) == (materials == 40)
  expect radix_sorted(sprites) == sorted_calls_for(sprites)
}

// Narrow and wide passes give the same result, so no claim would notice a frame taking the slower.
// The wide passes write over most of the scratch space, and the narrow ones only its first third.
test "a frame gets the narrow passes from 2,500 calls, if it has 20 for each material" {
  (size, materials, is_narrow) = each((2500, 125, true), (2499, 100, false), (2500, 126, false))
  sprites = List.filled_by(size, i => Sprite {
    layer: u16(i % 256),
    material: u16(2047 - 15 * (i % materials)),
  })

  outcome = outcome_of(calls_for(sprites), as_shipped)
  expect outcome.passes == 3
  expect outcome.calls == sorted_calls_for(sprites)
  expect (outcome.words_used <= size) == is_narrow
}

test "the wide passes leave a third of the scratch space alone, unless a call has a depth" {
  var sprites = small_sprites(100, seed: 7)
  sprites[50].depth = each(0, 1)
  words_used = outcome_of(calls_for(sprites), as_shipped).words_used
  expect (words_used <= 200) == (sprites[50].depth == 0)
}
