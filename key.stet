// Packs a layer and a material into one integer, whose order is the order of drawing.
//
//     bits 31 to 16   layer
//     bits 15 to 0    material
//
// Each part starts on a byte boundary, so a part that stays below 256 leaves a whole byte unused.

const material_bits = 16

pub const max_layer = 0xffff
pub const max_material = 0xffff

// Only this module can set the bits, so a caller's keys have all been through the checks in `new`.
pub type Key { pub readonly bits: u32 }

Key is Equal

// Remakes a key that the sort has taken apart. Every u32 is the key of some layer and material.
pub fn of_bits(bits: u32) -> Key { Key { bits } }

// Each case holds the value that was refused.
pub type KeyError = layer_out_of_range(Int) | material_out_of_range(Int)

KeyError is Shown {
  fn text(self) -> Text {
    match self {
      :layer_out_of_range(layer) => "layer {layer} is outside 0 to {max_layer}"
      :material_out_of_range(material) => "material {material} is outside 0 to {max_material}"
    }
  }
}

// Fails if either value doesn't fit its part of the key. If neither does, it reports the layer.
pub fn Key.new(layer: Int, material: Int) -> Key fails KeyError {
  claim succeeds == (0 <= layer <= 65_535 and 0 <= material <= 65_535)
  claim if succeeds { result.layer() == layer and result.material() == material }
  claim if not (0 <= layer <= 65_535) { fails :layer_out_of_range(layer) }
  claim if fails and 0 <= layer <= 65_535 { fails :material_out_of_range(material) }
  claim never panics
  claim never allocates

  if not (0 <= layer <= max_layer) { fail :layer_out_of_range(layer) }
  if not (0 <= material <= max_material) { fail :material_out_of_range(material) }
  Key { bits: (u32(layer) << material_bits) | u32(material) }
}

pub fn Key.layer(self) -> Int { @bits >> material_bits }

pub fn Key.material(self) -> Int { @bits & max_material }

// No material, however large, can lift a call above one on a higher layer.
pub proof fn bits_give_drawing_order(a: Key, b: Key) {
  claim (a.bits < b.bits)
    == (a.layer() < b.layer() or (a.layer() == b.layer() and a.material() < b.material()))

  claim (a.bits == b.bits) == (a.layer() == b.layer() and a.material() == b.material())
}
