import random
import ./plain { Sprite, calls_for, sorted_calls_for, varying_bytes }

// Also checks that each byte that varies got a pass, and no other. The scratch space starts full of
// words that mustn't turn up in the result.
fn radix_sorted(sprites: [Sprite]) -> List<DrawCall> {
  var calls = calls_for(sprites), scratch = List.filled(2 * sprites.size, u32(0xffff_ffff))
  expect sort(edit calls, edit scratch) == varying_bytes(sprites)
  calls
}

test "ground goes down before buildings, and ties keep their order" {
  roof = Sprite { layer: 1, material: 0 }
  grass = Sprite { layer: 0, material: 65_535 }
  road = Sprite { layer: 0, material: 3 }
  expect radix_sorted([roof, grass, road, roof, road]).map(call => call.id) == [2, 4, 1, 0, 3]
}

test "a frame may be empty" { expect radix_sorted([]).is_empty() }

test "any frame matches the plain sort" (sprites: List<Sprite>) {
  expect radix_sorted(sprites) == sorted_calls_for(sprites)
}

test "every frame of up to four calls, on either side of a byte's edge, matches the plain sort" {
  kinds = [255, 256].flat_map(layer => [255, 256].map(material => Sprite {
    layer: u16(layer),
    material: u16(material),
  }))

  sprites = List.filled_by(each(1..=4), _ => kinds[each(0..4)])
  expect radix_sorted(sprites) == sorted_calls_for(sprites)
}

// The bytes are in the key's order, least significant first.
fn sprite_of(bytes: [u8]) -> Sprite {
  Sprite { layer: u16(bytes[3]) * 256 + bytes[2], material: u16(bytes[1]) * 256 + bytes[0] }
}

test "the result is the same whichever bytes are skipped" {
  varying_places = each(0..16)  // One bit for each byte.
  shared_value = each(u8(0), 0x5a, 0xff)
  values = each(2, 256)  // With two, most keys tie. With 256, every bucket is used.
  var rng = random.new(varying_places)
  sprites = List.filled_by(600, _ => sprite_of(List.filled_by(4, place => {
    if ((varying_places >> place) & 1) == 1 { u8(rng.below(values)) } else { shared_value }
  })))

  expect varying_bytes(sprites) == u8(varying_places).count_ones()
  expect radix_sorted(sprites) == sorted_calls_for(sprites)
}

test "a byte isn't skipped if just one key differs in it" {
  var odd_one_out = [u8(9); 4], sprites = List.filled(each(258, 259), sprite_of([9, 9, 9, 9]))
  odd_one_out[each(0..4)] = each(u8(8), 10)
  sprites[each(0, 100, 128, 129, 257, sprites.size - 1)] = sprite_of(odd_one_out)
  expect varying_bytes(sprites) == 1
  expect radix_sorted(sprites) == sorted_calls_for(sprites)
}
