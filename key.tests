test "a key has its layer on top, then its material and then its depth" {
  expect Key.solid(0x1234, 0xabcd, 0x56_789e) == of_bits(0x1234_abcd, 0x0056_789e)
  expect Key(0, 0) == of_bits(0, 0)
  expect Key.solid(max_layer, max_material, max_depth) == of_bits(0xffff_ffff, 0x00ff_ffff)
}

test "a key gives back its layer and material" (layer: u16, material: u16) {
  key = Key(layer, material)
  expect key.layer() == layer and key.material() == material
  expect key == Key.solid(layer, material, 0)
}

test "a depth that doesn't fit is refused, unless an earlier part is" {
  depth = each(-1, 16_777_216, 1 << 32, Int.min_value(), Int.max_value())
  expect Key.solid(3, 4, depth) fails :depth_out_of_range(depth)
  expect Key.solid(3, 65_536, depth) fails :material_out_of_range(65_536)
  expect Key.solid(-1, 65_536, depth) fails :layer_out_of_range(-1)
}

test "a value that doesn't fit is refused, and the error names it" {
  value = each(-1, 65_536, 1 << 32, Int.min_value(), Int.max_value())
  expect Key(value, 0) fails :layer_out_of_range(value)
  expect Key(0, value) fails :material_out_of_range(value)
  expect Key(value, value) fails :layer_out_of_range(value)
}

expect "{KeyError.layer_out_of_range(-1)}" == "layer -1 is outside 0 to 65535"
expect "{KeyError.material_out_of_range(70_000)}" == "material 70000 is outside 0 to 65535"
expect "{KeyError.depth_out_of_range(-1)}" == "depth -1 is outside 0 to 16777215"
expect "{KeyError.depth_out_of_range(16_777_216)}" == "depth 16777216 is outside 0 to 16777215"
