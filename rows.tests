test "any set of lanes is stored in order" {
  wanted = each(0..256)
  row = load([9, 10, 11, 12, 13, 14, 15, 16, 17], 1)
  lanes = lanes_where(k => ((wanted >> k) & 1) == 1)
  expect lanes == wanted

  var stored = [u32(0); 9]
  count = store_lanes(row, lanes, edit stored, 1)
  expect stored[1..1 + count] == row.filter(word => ((wanted >> (word - 10)) & 1) == 1)
}
