// Packs a layer, a material and a depth into 64 bits, whose order is the order of drawing.
//
//     bits 63 to 48   layer
//     bits 47 to 40   0
//     bits 39 to 24   material
//     bits 23 to 0    depth
//
// Each part starts on a byte boundary, so a part that stays below 256 leaves a whole byte unused.

pub const max_layer = 0xffff
pub const max_material = 0xffff
pub const max_depth = 0xff_ffff

// Only this module can set the bits, so a caller's keys have all been through `check_parts`.
// They're kept in halves, since a u64 would pad a call from 12 bytes to 16.
pub type Key { pub readonly high: u32, pub readonly low: u32 }

Key is Equal

// Remakes a key that the sort has taken apart.
pub fn of_bits(high: u32, low: u32) -> Key { Key { high, low } }

// Each case holds the value that was refused.
pub type KeyError = layer_out_of_range(Int) | material_out_of_range(Int) | depth_out_of_range(Int)

KeyError is Shown {
  fn text(self) -> Text {
    match self {
      :layer_out_of_range(layer) => "layer {layer} is outside 0 to {max_layer}"
      :material_out_of_range(material) => "material {material} is outside 0 to {max_material}"
      :depth_out_of_range(depth) => "depth {depth} is outside 0 to {max_depth}"
    }
  }
}

// A solid key at depth 0.
pub fn Key.new(layer: Int, material: Int) -> Key fails KeyError {
  claim succeeds == (0 <= layer <= 65_535 and 0 <= material <= 65_535)
  claim if succeeds { result.layer() == layer and result.material() == material }
  claim if succeeds { result.depth() == 0 }
  claim if not (0 <= layer <= 65_535) { fails :layer_out_of_range(layer) }
  claim if fails and 0 <= layer <= 65_535 { fails :material_out_of_range(material) }
  claim never panics
  claim never allocates

  Key.solid(layer, material, 0)
}

// Solid calls go by material, and within a material nearest first. A larger depth is farther away.
pub fn Key.solid(layer: Int, material: Int, depth: Int) -> Key fails KeyError {
  claim if refusal(layer, material, depth) is some(error) { fails error } else { succeeds }
  claim if succeeds { result.layer() == layer and result.material() == material }
  claim if succeeds { result.depth() == depth }
  claim never panics
  claim never allocates

  check_parts(layer, material, depth)
  Key { high: (u32(layer) << 16) | (u32(material) >> 8), low: (u32(material) <<% 24) | u32(depth) }
}

inline fn check_parts(layer: Int, material: Int, depth: Int) fails KeyError {
  if not (0 <= layer <= max_layer) { fail :layer_out_of_range(layer) }
  if not (0 <= material <= max_material) { fail :material_out_of_range(material) }
  if not (0 <= depth <= max_depth) { fail :depth_out_of_range(depth) }
}

// The error for the first part that doesn't fit, if there is one.
pub spec fn refusal(layer: Int, material: Int, depth: Int) -> KeyError? {
  if layer < 0 or layer > 65_535 { return :layer_out_of_range(layer) }
  if material < 0 or material > 65_535 { return :material_out_of_range(material) }
  if depth < 0 or depth > 16_777_215 { return :depth_out_of_range(depth) }
  none
}

pub fn Key.layer(self) -> Int { @high >> 16 }

pub fn Key.material(self) -> Int { ((@high & 0xff) << 8) | (@low >> 24) }

pub fn Key.depth(self) -> Int { @low & max_depth }

// The number that calls are sorted by.
pub spec fn rank(key: Key) -> Int { Int(key.high) * (1 << 32) + key.low }

// No material or depth, however large, can lift a call above one on a higher layer.
pub proof fn bits_give_drawing_order(a: Key, b: Key) {
  claim (rank(a) < rank(b))
    == ((a.layer(), a.material(), a.depth()) < (b.layer(), b.material(), b.depth()))
  claim (rank(a) == rank(b))
    == ((a.layer(), a.material(), a.depth()) == (b.layer(), b.material(), b.depth()))
}
