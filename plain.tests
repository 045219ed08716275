// The plain version that the tests compare with. It knows nothing of how keys are packed.

import ./batch { Batch }
import ./call { DrawCall }
import ./key { Key, Kind }

pub type Depth = Int where 0 <= it <= 16_777_215

// An overlay's depth is ignored.
pub data Sprite { layer: u16, material: u16, depth: Depth = 0, kind: Kind = :solid }

// Each call's id is its position in the order of arrival.
pub fn calls_for(sprites: [Sprite]) -> List<DrawCall> {
  List.filled_by(sprites.size, i => call_for(sprites, i))
}

// The calls as a stable comparison sort would order them.
pub fn sorted_calls_for(sprites: [Sprite]) -> List<DrawCall> {
  var order = List.filled_by(sprites.size, i => i)
  order.sort_with((i, j) => is_drawn_before(sprites[i], sprites[j]))
  order.map(i => call_for(sprites, i))
}

// The longest runs of neighbouring calls that share a kind and a material, in sorted order.
pub fn batches_for(sprites: [Sprite]) -> List<Batch> {
  sorted = sorted_calls_for(sprites).map(call => sprites[call.id])
  var batches = List<Batch>(), start = 0
  for run in sorted.chunks_by(sprite => (sprite.kind, sprite.material)) {
    batches.push(Batch { kind: run[0].kind, material: run[0].material, start, count: run.size })
    start += run.size
  }

  batches
}

// How many of the eight bytes that the README lists differ between sprites.
pub fn varying_bytes(sprites: [Sprite]) -> Int {
  rows = sprites.map(sort_bytes)
  List.filled_by(8, column => rows.any(row => row[column] != rows[0][column])).count(it => it)
}

fn sort_bytes(sprite: Sprite) -> List<u8> {
  within_kind = match sprite.kind {
    :solid => bytes_of(sprite.material, 2) + bytes_of(sprite.depth, 3)
    :translucent => bytes_of(16_777_215 - sprite.depth, 3) + bytes_of(sprite.material, 2)
    :overlay => List.filled(5, u8(0))
  }

  bytes_of(sprite.layer, 2) + bytes_of(Int(sprite.kind), 1) + within_kind
}

fn bytes_of(value: Int, count: Size) -> List<u8> { u32(value).be_bytes().last_items(count) }

fn is_drawn_before(a: Sprite, b: Sprite) -> Bool {
  if a.layer != b.layer { return a.layer < b.layer }
  if a.kind != b.kind { return a.kind is :solid or b.kind is :overlay }
  match a.kind {
    :solid => if a.material != b.material { a.material < b.material } else { a.depth < b.depth }
    :translucent => if a.depth != b.depth { a.depth > b.depth } else { a.material < b.material }
    :overlay => false
  }
}

pub fn key_for(sprite: Sprite) -> Key {
  match sprite.kind {
    :solid => Key.solid(sprite.layer, sprite.material, sprite.depth)
    :translucent => Key.translucent(sprite.layer, sprite.material, sprite.depth)
    :overlay => Key.overlay(sprite.layer, sprite.material)
  }
}

fn call_for(sprites: [Sprite], i: Int) -> DrawCall {
  key = key_for(sprites[i]) catch e { panic("a sprite always fits: {e}") }
  DrawCall { key, id: u32(i) }
}
