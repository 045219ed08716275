// The plain version that the tests compare with. It knows nothing of how keys are packed.

import ./call { DrawCall }
import ./key { Key }

pub data Sprite { layer: u16, material: u16 }

// Each call's id is its position in the order of arrival.
pub fn calls_for(sprites: [Sprite]) -> List<DrawCall> {
  List.filled_by(sprites.size, i => call_for(sprites, i))
}

// The calls as a stable comparison sort would order them.
pub fn sorted_calls_for(sprites: [Sprite]) -> List<DrawCall> {
  var order = List.filled_by(sprites.size, i => i)
  order.sort_with((i, j) => is_drawn_before(sprites[i], sprites[j]))
  order.map(i => call_for(sprites, i))
}

// How many of the two bytes of the layer, and the two of the material, differ between sprites.
pub fn varying_bytes(sprites: [Sprite]) -> Int {
  columns = [
    sprites.map(sprite => sprite.layer / 256),
    sprites.map(sprite => sprite.layer % 256),
    sprites.map(sprite => sprite.material / 256),
    sprites.map(sprite => sprite.material % 256),
  ]

  columns.count(column => Set.of(column).size > 1)
}

fn is_drawn_before(a: Sprite, b: Sprite) -> Bool {
  if a.layer != b.layer { a.layer < b.layer } else { a.material < b.material }
}

fn call_for(sprites: [Sprite], i: Int) -> DrawCall {
  key = Key(sprites[i].layer, sprites[i].material) catch e { panic("a u16 always fits: {e}") }
  DrawCall { key, id: u32(i) }
}
