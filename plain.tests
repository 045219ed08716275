// The plain version that the tests compare with. It knows nothing of how keys are packed.

import ./call { DrawCall }
import ./key { Key }

pub type Depth = Int where 0 <= it <= 16_777_215
pub data Sprite { layer: u16, material: u16, depth: Depth = 0 }

// Each call's id is its position in the order of arrival.
pub fn calls_for(sprites: [Sprite]) -> List<DrawCall> {
  List.filled_by(sprites.size, i => call_for(sprites, i))
}

// The calls as a stable comparison sort would order them.
pub fn sorted_calls_for(sprites: [Sprite]) -> List<DrawCall> {
  var order = List.filled_by(sprites.size, i => i)
  order.sort_with((i, j) => is_drawn_before(sprites[i], sprites[j]))
  order.map(i => call_for(sprites, i))
}

// How many of the bytes of the layer, the material and the depth differ between sprites.
pub fn varying_bytes(sprites: [Sprite]) -> Int {
  rows = sprites.map(sort_bytes)
  List.filled_by(7, column => rows.any(row => row[column] != rows[0][column])).count(it => it)
}

fn sort_bytes(sprite: Sprite) -> List<u8> {
  bytes_of(sprite.layer, 2) + bytes_of(sprite.material, 2) + bytes_of(sprite.depth, 3)
}

fn bytes_of(value: Int, count: Size) -> List<u8> { u32(value).be_bytes().last_items(count) }

fn is_drawn_before(a: Sprite, b: Sprite) -> Bool {
  if a.layer != b.layer { return a.layer < b.layer }
  if a.material != b.material { a.material < b.material } else { a.depth < b.depth }
}

fn call_for(sprites: [Sprite], i: Int) -> DrawCall {
  Sprite { layer, material, depth } = sprites[i]
  key = Key.solid(layer, material, depth) catch e { panic("a sprite always fits: {e}") }
  DrawCall { key, id: u32(i) }
}
