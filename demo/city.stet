// A made-up isometric city, and a camera that pans across it.

import drawsort { DrawCall, Key }
import random

// The tiles on the screen. Row 0 is the farthest from the viewer.
const rows = 200
const columns = 300

// The ground is flat, so it's one layer. What stands on it hides the rows behind, so each row gets
// a layer of its own.
const ground_layer = 0
const first_standing_layer = 1

const road_spacing = 8

// Each kind of thing has a run of material numbers.
table Kind | first_material: Int | materials: Int {
  terrain  | 0                   | 12
  road     | 12                  | 4
  tree     | 100                 | 8
  building | 300                 | 40
  car      | 900                 | 6
}

// Replaces the calls with one frame's. They come a column at a time, which isn't drawing order.
pub fn emit_calls(frame: Int, edit calls: List<DrawCall>) {
  calls.clear()
  var traffic = random.new(frame)
  for column in frame..frame + columns {
    var land = random.new(column)  // A column looks the same in every frame that shows it.
    for row in 0..rows {
      standing_layer = first_standing_layer + row
      if row % road_spacing == 0 or column % road_spacing == 0 {
        emit(edit calls, ground_layer, :road, edit land)
        if traffic.chance(0.3) { emit(edit calls, standing_layer, :car, edit traffic) }
      } else {
        emit(edit calls, ground_layer, :terrain, edit land)
        if land.chance(0.78) {
          kind: Kind = if land.chance(0.2) { :tree } else { :building }
          emit(edit calls, standing_layer, kind, edit land)
        }
      }
    }
  }
}

// A real renderer would keep a list of meshes and positions, and the id would be an index into it.
fn emit(edit calls: List<DrawCall>, layer: Int, kind: Kind, edit rng: random.Rng) {
  material = kind.first_material + rng.below(kind.materials)
  calls.push(DrawCall { key: Key(layer, material), id: u32(calls.size) })
}
