// A made-up isometric city, and a camera that pans across it.

import drawsort { DrawCall, Key }
import random

// The tiles on the screen. Row 0 is the farthest from the viewer.
const rows = 200
const columns = 285

// The ground is flat, so it's one layer. What stands on it hides the rows behind, so each row gets
// a layer of its own.
const ground_layer = 0
const first_standing_layer = 1

// Smoke drifts over all the rows, and labels go over that. One layer does for both.
const sky_layer = first_standing_layer + rows

// Each row is this much nearer than the one behind it.
const row_depth = 256

const road_spacing = 8
const puffs_per_chimney = 6

// A label's panel, icon and text, in the order that they have to be drawn.
const label_materials = [990, 970, 960]

// Each thing in the city has a run of material numbers.
table Thing | first_material: Int | materials: Int {
  terrain   | 0                   | 12
  road      | 12                  | 4
  tree      | 100                 | 8
  building  | 300                 | 40
  car       | 900                 | 6
  smoke     | 940                 | 4
}

// Replaces the calls with one frame's. They come a column at a time, which isn't drawing order.
pub fn emit_calls(frame: Int, edit calls: List<DrawCall>) {
  calls.clear()
  var traffic = random.new(frame)
  for column in frame..frame + columns {
    var land = random.new(column)  // A column looks the same in every frame that shows it.
    for row in 0..rows {
      standing_layer = first_standing_layer + row
      depth = (rows - 1 - row) * row_depth
      if row % road_spacing == 0 or column % road_spacing == 0 {
        emit(edit calls, ground_layer, depth, :road, edit land)
        if traffic.chance(0.3) { emit(edit calls, standing_layer, depth, :car, edit traffic) }
      } else {
        emit(edit calls, ground_layer, depth, :terrain, edit land)
        if land.chance(0.78) {
          thing: Thing = if land.chance(0.2) { :tree } else { :building }
          emit(edit calls, standing_layer, depth, thing, edit land)
          if thing is :building {
            if land.chance(0.025) { emit_smoke(edit calls, depth, edit land) }
            if land.chance(0.01) { emit_label(edit calls) }
          }
        }
      }
    }
  }
}

fn emit(edit calls: List<DrawCall>, layer: Int, depth: Int, thing: Thing, edit rng: random.Rng) {
  submit(edit calls, Key.solid(layer, pick_material(thing, edit rng), depth))
}

// The puffs spread over the next few rows, so they mingle with those of other chimneys.
fn emit_smoke(edit calls: List<DrawCall>, chimney_depth: Int, edit rng: random.Rng) {
  for _ in 0..puffs_per_chimney {
    depth = chimney_depth + rng.below(3 * row_depth)
    submit(edit calls, Key.translucent(sky_layer, pick_material(:smoke, edit rng), depth))
  }
}

fn emit_label(edit calls: List<DrawCall>) {
  for material in label_materials { submit(edit calls, Key.overlay(sky_layer, material)) }
}

fn pick_material(thing: Thing, edit rng: random.Rng) -> Int {
  thing.first_material + rng.below(thing.materials)
}

// A real renderer would keep a list of meshes and positions, and the id would be an index into it.
fn submit(edit calls: List<DrawCall>, key: Key) {
  calls.push(DrawCall { key, id: u32(calls.size) })
}
