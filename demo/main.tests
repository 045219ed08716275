import sim

test "a frame of the city has about 100,000 calls, and skips the layer's high byte" {
  totals = play(1)
  expect 95_000 <= totals.calls <= 105_000
  expect totals.passes == 7
  expect totals.switches_after < totals.switches_before / 5
}

test "each switch of material starts a batch, since no two kinds in the city share a material" {
  totals = play(1)
  expect totals.batches == totals.switches_after + 1
}

test "the smoke is drawn back to front, and then each label's panel, icon and text" {
  var sorter = Sorter(), calls = List<DrawCall>()
  city.emit_calls(0, edit calls)
  sorter.sort(edit calls)
  smoke = calls.filter(call => call.key.kind() is :translucent)
  labels = calls.filter(call => call.key.kind() is :overlay)
  expect smoke.size > 1000 and labels.size > 100
  expect calls.last_items(smoke.size + labels.size) == smoke + labels
  expect smoke.map(call => -call.key.depth()).is_sorted()
  for i, call in labels { expect call.key.material() == [990, 970, 960][i % 3] }
}

test "once the city is under way, building and sorting a frame allocates nothing" {
  var sorter = Sorter(), calls = List<DrawCall>()
  wants_batches = each(false, true)
  allocated = List.filled_by(6, frame => sim.bytes_allocated(() => {
    city.emit_calls(frame, edit calls)
    if wants_batches { sorter.sort_and_batch(edit calls) } else { sorter.sort(edit calls) }
  }))

  expect allocated[0] > 0
  expect allocated[1..].all(bytes => bytes == 0)
}
