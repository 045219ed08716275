import ./plain { Sprite, calls_for, sorted_calls_for }

// The scratch space starts full of a call that mustn't turn up in the result.
fn radix_sorted(sprites: [Sprite]) -> List<DrawCall> {
  stale = DrawCall { key: Key(7, 7), id: 0xffff_ffff }
  var calls = calls_for(sprites), scratch = List.filled(sprites.size, stale)
  sort(edit calls, edit scratch)
  calls
}

test "ground goes down before buildings, and ties keep their order" {
  roof = Sprite { layer: 1, material: 0 }
  grass = Sprite { layer: 0, material: 65_535 }
  road = Sprite { layer: 0, material: 3 }
  expect radix_sorted([roof, grass, road, roof, road]).map(call => call.id) == [2, 4, 1, 0, 3]
}

test "a frame may be empty" { expect radix_sorted([]).is_empty() }

test "any frame matches the plain sort" (sprites: List<Sprite>) {
  expect radix_sorted(sprites) == sorted_calls_for(sprites)
}

test "every frame of up to four calls, on either side of a byte's edge, matches the plain sort" {
  kinds = [255, 256].flat_map(layer => [255, 256].map(material => Sprite {
    layer: u16(layer),
    material: u16(material),
  }))

  sprites = List.filled_by(each(1..=4), _ => kinds[each(0..4)])
  expect radix_sorted(sprites) == sorted_calls_for(sprites)
}
