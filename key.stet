// Packs a layer, a material and a depth into two words.
//
//     base                    extra
//     31 to 16   15 to 0      31 to 24   23 to 0
//     layer      material     0          depth
//
// Each part starts on a byte boundary, so a part that stays below 256 leaves a whole byte unused.

pub const max_layer = 0xffff
pub const max_material = 0xffff
pub const max_depth = 0xff_ffff

// Only this module can set the bits, so a caller's keys have all been through `check_parts`.
// One u64 would pad a call from 12 bytes to 16. A key with no depth is all in `base`, so that
// the frames that have none do as little as they can with `extra`.
pub type Key { pub readonly base: u32, pub readonly extra: u32 }

Key is Equal

// Remakes a key that the sort has taken apart.
pub fn of_bits(base: u32, extra: u32) -> Key { Key { base, extra } }

// Each case holds the value that was refused.
pub type KeyError = layer_out_of_range(Int) | material_out_of_range(Int) | depth_out_of_range(Int)

KeyError is Shown {
  fn text(self) -> Text {
    match self {
      :layer_out_of_range(layer) => "layer {layer} is outside 0 to {max_layer}"
      :material_out_of_range(material) => "material {material} is outside 0 to {max_material}"
      :depth_out_of_range(depth) => "depth {depth} is outside 0 to {max_depth}"
    }
  }
}

// A solid key at depth 0.
pub fn Key.new(layer: Int, material: Int) -> Key fails KeyError {
  claim succeeds == (0 <= layer <= 65_535 and 0 <= material <= 65_535)
  claim if succeeds { result.layer() == layer and result.material() == material }
  claim if succeeds { result.depth() == 0 }
  claim if not (0 <= layer <= 65_535) { fails :layer_out_of_range(layer) }
  claim if fails and 0 <= layer <= 65_535 { fails :material_out_of_range(material) }
  claim never panics
  claim never allocates

  Key.solid(layer, material, 0)
}

// Solid calls go by material, and within a material nearest first. A larger depth is farther away.
pub fn Key.solid(layer: Int, material: Int, depth: Int) -> Key fails KeyError {
  claim if refusal(layer, material, depth) is some(error) { fails error } else { succeeds }
  claim if succeeds { result.layer() == layer and result.material() == material }
  claim if succeeds { result.depth() == depth }
  claim never panics
  claim never allocates

  check_parts(layer, material, depth)
  Key { base: (u32(layer) << 16) | u32(material), extra: u32(depth) }
}

inline fn check_parts(layer: Int, material: Int, depth: Int) fails KeyError {
  if not (0 <= layer <= max_layer) { fail :layer_out_of_range(layer) }
  if not (0 <= material <= max_material) { fail :material_out_of_range(material) }
  if not (0 <= depth <= max_depth) { fail :depth_out_of_range(depth) }
}

// The error for the first part that doesn't fit, if there is one.
pub spec fn refusal(layer: Int, material: Int, depth: Int) -> KeyError? {
  if layer < 0 or layer > 65_535 { return :layer_out_of_range(layer) }
  if material < 0 or material > 65_535 { return :material_out_of_range(material) }
  if depth < 0 or depth > 16_777_215 { return :depth_out_of_range(depth) }
  none
}

pub fn Key.layer(self) -> Int { @base >> 16 }

pub fn Key.material(self) -> Int { @base & max_material }

pub fn Key.depth(self) -> Int { @extra & max_depth }

// The number that calls are sorted by.
pub spec fn rank(key: Key) -> Int {
  (base, extra) = (Int(key.base), Int(key.extra))
  ((base / 65_536 * 256 + extra / 16_777_216) * 65_536 + base % 65_536) * 16_777_216
    + extra % 16_777_216
}

// No material or depth, however large, can lift a call above one on a higher layer.
pub proof fn bits_give_drawing_order(a: Key, b: Key) {
  claim (rank(a) < rank(b))
    == ((a.layer(), a.material(), a.depth()) < (b.layer(), b.material(), b.depth()))
  claim (rank(a) == rank(b))
    == ((a.layer(), a.material(), a.depth()) == (b.layer(), b.material(), b.depth()))
}
