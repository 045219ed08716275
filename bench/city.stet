// A made-up isometric city with a few hundred materials, laid out so that a frame is one slice.

import random

// These are wider than a key's parts, as a game's numbers usually are, so packing has to check
// them.
pub data Sprite { layer: i32, material: i32 }

const rows = 200
const columns_in_view = 290

// The ground, and what stands on it, each have this many materials.
const common_materials = 18
const rare_materials = 150
const largest_material = 1000

// The sprites go tile by tile, a column at a time, which isn't drawing order.
pub type City { sprites: List<Sprite>, column_starts: List<Int> }

// The ground is layer 0, and what stands on it has a layer for each row. With `mixes_materials`,
// both draw on the same materials, so that a call's material says nothing about its layer.
pub fn City.new(frames: Size, mixes_materials: Bool) -> City {
  var rng = random.new(1), city = City { sprites: [], column_starts: [0] }
  var numbers = List.filled_by(largest_material + 1, number => i32(number))
  rng.shuffle(edit numbers)
  palettes = numbers.chunks(common_materials + rare_materials).list()

  for _ in 0..frames + columns_in_view {
    for row in 0..rows {
      sprites_on_tile = if rng.chance(0.725) { 2 } else { 1 }
      for height in 0..sprites_on_tile {
        palette = palettes[if mixes_materials { rng.below(2) } else { height }]
        material = pick_material(palette, edit rng)
        city.sprites.push(Sprite { layer: i32(height * (row + 1)), material })
      }
    }

    city.column_starts.push(city.sprites.size)
  }

  city
}

// What the camera sees in one frame. It moves a column each time.
pub fn City.view(self, frame: Int) -> [Sprite] {
  @sprites[@column_starts[frame]..@column_starts[frame + columns_in_view]]
}

fn pick_material(palette: [i32], edit rng: random.Rng) -> i32 {
  if rng.chance(0.85) { return palette[rng.below(common_materials)] }
  palette[common_materials + rng.below(rare_materials)]
}
