import ./plain { Sprite, key_for }

test "a key's bits are laid out as the README says" {
  expect Key.solid(0x1234, 0xabcd, 0x56_789e) == of_bits(0x1234_abcd, 0x0056_789e)
  expect Key(0, 0) == of_bits(0, 0)
  expect Key.solid(max_layer, max_material, max_depth) == of_bits(0xffff_ffff, 0x00ff_ffff)
  expect Key.translucent(0x1234, 0xabcd, max_depth - 0x56_789e) == of_bits(0x1234_5678, 0x019e_abcd)
  expect Key.overlay(0x1234, 0xabcd) == of_bits(0x1234_0000, 0x0200_abcd)
}

test "a key gives back its layer and material" (layer: u16, material: u16) {
  key = Key(layer, material)
  expect key.layer() == layer and key.material() == material
  expect key == Key.solid(layer, material, 0)
}

test "a key of any kind gives back its parts" (sprite: Sprite) {
  key = key_for(sprite)
  expect (key.layer(), key.kind(), key.material())
    == (Int(sprite.layer), sprite.kind, Int(sprite.material))
  expect key.depth() == if sprite.kind is :overlay { 0 } else { sprite.depth }
}

test "keys that differ in any part aren't equal" {
  var keys = List<Key>()
  for layer in [0, 1, max_layer] {
    for material in [0, 1, max_material] {
      keys.push(Key.overlay(layer, material))
      for depth in [0, 1, 256, 65_536, max_depth] {
        keys.extend([Key.solid(layer, material, depth), Key.translucent(layer, material, depth)])
      }
    }
  }

  expect keys.all(key => keys.count(other => other == key) == 1)
}

test "a depth that doesn't fit is refused, unless an earlier part is" {
  depth = each(-1, 16_777_216, 1 << 32, Int.min_value(), Int.max_value())
  expect Key.solid(0, 0, depth) fails :depth_out_of_range(depth)
  expect Key.solid(3, 65_536, depth) fails :material_out_of_range(65_536)
  expect Key.solid(-1, 65_536, depth) fails :layer_out_of_range(-1)
  expect Key.translucent(0, 0, depth) fails :depth_out_of_range(depth)
  expect Key.translucent(0, 65_536, depth) fails :material_out_of_range(65_536)
  expect Key.translucent(-1, 65_536, depth) fails :layer_out_of_range(-1)
}

test "a value that doesn't fit is refused, and the error names it" {
  value = each(-1, 65_536, 1 << 32, Int.min_value(), Int.max_value())
  expect Key(value, 0) fails :layer_out_of_range(value)
  expect Key(0, value) fails :material_out_of_range(value)
  expect Key(value, value) fails :layer_out_of_range(value)
  expect Key.overlay(3, value) fails :material_out_of_range(value)
  expect Key.overlay(value, value) fails :layer_out_of_range(value)
}

expect "{KeyError.layer_out_of_range(-1)}" == "layer -1 is outside 0 to 65535"
expect "{KeyError.material_out_of_range(70_000)}" == "material 70000 is outside 0 to 65535"
expect "{KeyError.depth_out_of_range(-1)}" == "depth -1 is outside 0 to 16777215"
expect "{KeyError.depth_out_of_range(16_777_216)}" == "depth 16777216 is outside 0 to 16777215"
