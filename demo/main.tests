import sim

test "a frame of the city has about 100,000 calls, and skips the layer's high byte" {
  totals = play(1)
  expect 95_000 <= totals.calls <= 105_000
  expect totals.passes == 3
  expect totals.switches_after < totals.switches_before / 5
}

test "once the city is under way, building and sorting a frame allocates nothing" {
  var sorter = Sorter(), calls = List<DrawCall>()
  allocated = List.filled_by(6, frame => sim.bytes_allocated(() => {
    city.emit_calls(frame, edit calls)
    sorter.sort(edit calls)
  }))

  expect allocated[0] > 0
  expect allocated[1..].all(bytes => bytes == 0)
}
