// A frame this large wouldn't fit in a test's memory.
test "a batch's start and count can be over 32 bits" {
  var words = List.filled(2 * words_per_batch, u32(0))
  store(edit words, 0, tag_of(Key(0, 1)), 5_000_000_000)
  store(edit words, 1, tag_of(Key.overlay(0, 2)), 11_000_000_000)
  expect load(words, 1)
    == Batch { kind: :overlay, material: 2, start: 5_000_000_000, count: 6_000_000_000 }
}
