// Packs a layer, a kind, a material and a depth into two words.
//
//                   base                         extra
//                   31 to 16   15 to 0           31 to 24   23 to 16          15 to 0
//     solid         layer      material          0          depth, top byte   depth, the rest
//     translucent   layer      nearness / 256    1          nearness % 256    material
//     overlay       layer      0                 2          0                 material
//
// Calls are sorted by layer, then by the kind's byte, then by the rest of `base` and last by the
// rest of `extra`, where an overlay's material is left out. Nearness is `max_depth - depth`.
//
// Each part starts on a byte boundary, so a part that stays below 256 leaves a whole byte unused.

pub const max_layer = 0xffff
pub const max_material = 0xffff
pub const max_depth = 0xff_ffff

// Within a layer, the kinds are drawn in this order.
pub type Kind = solid | translucent | overlay

const translucent_bits: u32 = 1 << 24
const overlay_bits: u32 = 2 << 24

// Only this module can set the bits, so a caller's keys have all been through `check_parts`.
// One u64 would pad a call from 12 bytes to 16. A solid key at depth 0 is all in `base`, so that a
// frame of those does as little as it can with `extra`.
pub type Key { pub readonly base: u32, pub readonly extra: u32 }
  claim is_key(@base, @extra)

Key is Equal

// No two patterns of bits stand for the same parts.
pub spec fn is_key(base: u32, extra: u32) -> Bool {
  extra < overlay_bits or (extra <= overlay_bits + max_material and base % 65_536 == 0)
}

// Remakes a key that the sort has taken apart.
pub fn of_bits(base: u32, extra: u32) -> Key {
  proved require is_key(base, extra)

  Key { base, extra }
}

// Each case holds the value that was refused. If several don't fit, it's the first of these.
pub type KeyError = layer_out_of_range(Int) | material_out_of_range(Int) | depth_out_of_range(Int)

KeyError is Shown {
  fn text(self) -> Text {
    match self {
      :layer_out_of_range(layer) => "layer {layer} is outside 0 to {max_layer}"
      :material_out_of_range(material) => "material {material} is outside 0 to {max_material}"
      :depth_out_of_range(depth) => "depth {depth} is outside 0 to {max_depth}"
    }
  }
}

// A solid key at depth 0.
pub fn Key.new(layer: Int, material: Int) -> Key fails KeyError {
  claim if refusal(layer, material, 0) is some(error) { fails error } else { succeeds }
  claim if succeeds { parts(result) == (layer, Kind.solid, material, 0) }
  claim never panics
  claim never allocates

  Key.solid(layer, material, 0)
}

// Solid calls go by material, and within a material nearest first. A larger depth is farther away.
pub fn Key.solid(layer: Int, material: Int, depth: Int) -> Key fails KeyError {
  claim if refusal(layer, material, depth) is some(error) { fails error } else { succeeds }
  claim if succeeds { parts(result) == (layer, Kind.solid, material, depth) }
  claim never panics
  claim never allocates

  check_parts(layer, material, depth)
  Key { base: (u32(layer) << 16) | u32(material), extra: u32(depth) }
}

// Translucent calls go farthest first, and those at one depth go by material.
pub fn Key.translucent(layer: Int, material: Int, depth: Int) -> Key fails KeyError {
  claim if refusal(layer, material, depth) is some(error) { fails error } else { succeeds }
  claim if succeeds { parts(result) == (layer, Kind.translucent, material, depth) }
  claim never panics
  claim never allocates

  check_parts(layer, material, depth)
  nearness = u32(max_depth - depth)
  Key {
    base: (u32(layer) << 16) | (nearness / 256),
    extra: translucent_bits | ((nearness % 256) << 16) | u32(material),
  }
}

// Overlays go in the order they arrived, whatever their materials. Their depth is 0.
pub fn Key.overlay(layer: Int, material: Int) -> Key fails KeyError {
  claim if refusal(layer, material, 0) is some(error) { fails error } else { succeeds }
  claim if succeeds { parts(result) == (layer, Kind.overlay, material, 0) }
  claim never panics
  claim never allocates

  check_parts(layer, material, 0)
  Key { base: u32(layer) << 16, extra: overlay_bits | u32(material) }
}

inline fn check_parts(layer: Int, material: Int, depth: Int) fails KeyError {
  if not (0 <= layer <= max_layer) { fail :layer_out_of_range(layer) }
  if not (0 <= material <= max_material) { fail :material_out_of_range(material) }
  if not (0 <= depth <= max_depth) { fail :depth_out_of_range(depth) }
}

// The error for the first part that doesn't fit, if there is one.
pub spec fn refusal(layer: Int, material: Int, depth: Int) -> KeyError? {
  if layer < 0 or layer > 65_535 { return :layer_out_of_range(layer) }
  if material < 0 or material > 65_535 { return :material_out_of_range(material) }
  if depth < 0 or depth > 16_777_215 { return :depth_out_of_range(depth) }
  none
}

pub fn Key.layer(self) -> Int { @base >> 16 }

pub fn Key.kind(self) -> Kind {
  if @extra < translucent_bits {
    :solid
  } else if @extra < overlay_bits {
    :translucent
  } else {
    :overlay
  }
}

pub fn Key.material(self) -> Int {
  (if @kind() is :solid { @base } else { @extra }) & max_material
}

pub fn Key.depth(self) -> Int {
  match @kind() {
    :solid => @extra
    :translucent => max_depth - (Int(@base & 0xffff) * 256 + ((@extra >> 16) & 0xff))
    :overlay => 0
  }
}

pub spec fn parts(key: Key) -> (Int, Kind, Int, Int) {
  (key.layer(), key.kind(), key.material(), key.depth())
}

// `extra` as the sort sees it, which is without an overlay's material.
pub fn sorted_extra(key: Key) -> u32 { min(key.extra, overlay_bits) }

// The eight bytes that calls are sorted by, as one number. The kind's only needs two bits.
pub spec fn rank(key: Key) -> Int {
  opaque

  claim 0 <= result < 1 << 58

  base = Int(key.base)
  extra = Int(sorted_extra(key))
  layer_and_kind = base / 65_536 * 4 + extra / 16_777_216
  (layer_and_kind * 65_536 + base % 65_536) * 16_777_216 + extra % 16_777_216
}

// The order of drawing, as a comparison sort would be told it.
pub spec fn drawing_order(key: Key) -> (Int, Int, Int, Int) {
  opaque

  match key.kind() {
    :solid => (key.layer(), 0, key.material(), key.depth())
    :translucent => (key.layer(), 1, -key.depth(), key.material())
    :overlay => (key.layer(), 2, 0, 0)
  }
}

// No kind, material or depth can lift a call above one on a higher layer.
pub proof fn bits_give_drawing_order(a: Key, b: Key) {
  claim (rank(a) < rank(b)) == (drawing_order(a) < drawing_order(b))
  claim (rank(a) == rank(b)) == (drawing_order(a) == drawing_order(b))
}

pub proof fn keys_are_equal_when_parts_are(a: Key, b: Key) {
  claim (a == b) == (parts(a) == parts(b))
}
