// Compares large frames with a comparison sort in an optimized build. The other tests run vector
// code a lane at a time, and this runs the real instructions.

import drawsort { Batch, DrawCall, Key, Kind, Sorter, max_depth }
import random

// With an `id_step` of 1 the ids are positions, and with this they use all 32 bits.
const large_id_step: u32 = 0x9e37_79b1

data Shape {
  size: Size,
  layers: Int,
  ground_share: F64,
  materials: List<Int>,
  id_step: u32,
  kinds: List<Kind> = [:solid],
  depths: List<Int> = [0],
}

fn main() {
  var sorter = Sorter(), rng = random.new(1)

  // These are around the largest size that the narrow passes take, where a word's id is full.
  materials = List.filled_by(2048, material => material)
  for size in [1 << 21, (1 << 21) + 1] {
    for id_step in [1, large_id_step] {
      shape = Shape { size, layers: 256, ground_share: 0.6, materials: copy materials, id_step }
      if check(shape, edit sorter, edit rng) != 3 { panic("{size} calls didn't take 3 passes") }
    }
  }

  for _ in 0..1000 { _ = check(any_shape(edit rng), edit sorter, edit rng) }
  for _ in 0..500 { _ = check(any_mixed_shape(edit rng), edit sorter, edit rng) }

  largest = Shape {
    size: (1 << 21) + 1,
    layers: 65_536,
    ground_share: 0.6,
    materials,
    id_step: large_id_step,
    kinds: Kind.all,
    depths: any_depths(100_000, edit rng),
  }

  if check(largest, edit sorter, edit rng) != 8 { panic("the largest frame didn't take 8 passes") }
}

fn any_shape(edit rng: random.Rng) -> Shape {
  material_limit = [256, 1000, 2048, 2100, 65_536][rng.below(5)]
  Shape {
    size: rng.below(20_000),
    layers: [1, 2, 200, 256, 257, 65_536][rng.below(6)],
    ground_share: [0.0, 0.6, 0.999][rng.below(3)],
    materials: List.filled_by([1, 3, 40, 400][rng.below(4)], _ => rng.below(material_limit)),
    id_step: if rng.chance(0.7) { 1 } else { large_id_step },
  }
}

fn any_mixed_shape(edit rng: random.Rng) -> Shape {
  kinds = List.filled_by(1 + rng.below(6), _ => Kind.all[rng.below(3)])
  depth_count = [1, 3, 5000][rng.below(3)]
  Shape { ..any_shape(edit rng), kinds, depths: any_depths(depth_count, edit rng) }
}

fn any_depths(count: Size, edit rng: random.Rng) -> List<Int> {
  List.filled_by(count, _ => rng.below([1, 256, 65_536, max_depth + 1][rng.below(4)]))
}

// Returns the number of passes.
fn check(shape: Shape, edit sorter: Sorter, edit rng: random.Rng) -> Int {
  var calls = List<DrawCall>()
  for i in 0..shape.size {
    layer = if rng.chance(shape.ground_share) { 0 } else { rng.below(shape.layers) }
    material = shape.materials[rng.below(shape.materials.size)]
    depth = shape.depths[rng.below(shape.depths.size)]
    key = match shape.kinds[rng.below(shape.kinds.size)] {
      :solid => Key.solid(layer, material, depth)
      :translucent => Key.translucent(layer, material, depth)
      :overlay => Key.overlay(layer, material)
    }

    calls.push(DrawCall { key, id: u32(i) *% shape.id_step })
  }

  var expected = copy calls
  expected.sort_with((a, b) => is_drawn_before(a.key, b.key))
  var batched = copy calls
  passes = sorter.sort(edit calls)
  if calls != expected {
    panic("{shape.size} calls on {shape.layers} layers were sorted wrongly")
  }

  if sorter.sort_and_batch(edit batched) != passes or batched != expected {
    panic("asking for batches changed how {shape.size} calls were sorted")
  }

  check_batches(sorter, expected)
  passes
}

fn check_batches(sorter: Sorter, sorted: [DrawCall]) {
  var number = 0, start = 0
  for run in sorted.chunks_by(call => (call.key.kind(), call.key.material())) {
    key = run[0].key
    expected = Batch { kind: key.kind(), material: key.material(), start, count: run.size }
    if sorter.batch(number) != expected { panic("batch {number} isn't {expected}") }
    number += 1
    start += run.size
  }

  if sorter.batch_count() != number { panic("{sorted.size} calls didn't make {number} batches") }
}

fn is_drawn_before(a: Key, b: Key) -> Bool {
  if a.layer() != b.layer() { return a.layer() < b.layer() }
  if a.kind() != b.kind() { return a.kind() is :solid or b.kind() is :overlay }
  match a.kind() {
    :solid => (a.material(), a.depth()) < (b.material(), b.depth())
    :translucent => (b.depth(), a.material()) < (a.depth(), b.material())
    :overlay => false
  }
}
