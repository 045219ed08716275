// Compares large frames with a comparison sort in an optimized build. The other tests run vector
// code a lane at a time, and this runs the real instructions.

import drawsort { DrawCall, Key, Sorter }
import random

// With an `id_step` of 1 the ids are positions, and with this they use all 32 bits.
const large_id_step: u32 = 0x9e37_79b1

data Shape { size: Size, layers: Int, ground_share: F64, materials: List<Int>, id_step: u32 }

fn main() {
  var sorter = Sorter(), rng = random.new(1)

  // These are around the largest size that the narrow passes take, where a word's id is full.
  materials = List.filled_by(2048, material => material)
  for size in [1 << 21, (1 << 21) + 1] {
    for id_step in [1, large_id_step] {
      shape = Shape { size, layers: 256, ground_share: 0.6, materials: copy materials, id_step }
      if check(shape, edit sorter, edit rng) != 3 { panic("{size} calls didn't take 3 passes") }
    }
  }

  for _ in 0..1000 { _ = check(any_shape(edit rng), edit sorter, edit rng) }
}

fn any_shape(edit rng: random.Rng) -> Shape {
  material_limit = [256, 1000, 2048, 2100, 65_536][rng.below(5)]
  Shape {
    size: rng.below(20_000),
    layers: [1, 2, 200, 256, 257, 65_536][rng.below(6)],
    ground_share: [0.0, 0.6, 0.999][rng.below(3)],
    materials: List.filled_by([1, 3, 40, 400][rng.below(4)], _ => rng.below(material_limit)),
    id_step: if rng.chance(0.7) { 1 } else { large_id_step },
  }
}

// Returns the number of passes.
fn check(shape: Shape, edit sorter: Sorter, edit rng: random.Rng) -> Int {
  var calls = List<DrawCall>()
  for i in 0..shape.size {
    layer = if rng.chance(shape.ground_share) { 0 } else { rng.below(shape.layers) }
    material = shape.materials[rng.below(shape.materials.size)]
    calls.push(DrawCall { key: Key(layer, material), id: u32(i) *% shape.id_step })
  }

  expected = calls.sorted_by(call => (call.key.layer(), call.key.material()))
  passes = sorter.sort(edit calls)
  if calls != expected {
    panic("{shape.size} calls on {shape.layers} layers were sorted wrongly")
  }

  passes
}
