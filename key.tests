test "the layer is the high half of a key, and the material the low half" {
  expect Key(0x1234, 0xabcd).bits == 0x1234_abcd
  expect Key(0, 0).bits == 0
  expect Key(max_layer, max_material).bits == 0xffff_ffff
}

test "a key gives back its layer and material" (layer: u16, material: u16) {
  key = Key(layer, material)
  expect key.layer() == layer and key.material() == material
}

test "a value that doesn't fit is refused, and the error names it" {
  value = each(-1, 65_536, 1 << 32, Int.min_value(), Int.max_value())
  expect Key(value, 0) fails :layer_out_of_range(value)
  expect Key(0, value) fails :material_out_of_range(value)
  expect Key(value, value) fails :layer_out_of_range(value)
}

expect "{KeyError.layer_out_of_range(-1)}" == "layer -1 is outside 0 to 65535"
expect "{KeyError.material_out_of_range(70_000)}" == "material 70000 is outside 0 to 65535"
