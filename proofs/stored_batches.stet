// What the words hold once batches have been written to them.

part of batch

spec fn word(words: [u32], at: Int) -> Int { words.get(at) else 0 }

pub spec fn stored_tag(words: [u32], number: Int) -> Int { word(words, 3 * number) }

pub spec fn stored_start(words: [u32], number: Int) -> Int {
  if number <= 0 { return 0 }
  word(words, 3 * number - 1) * (1 << 32) + word(words, 3 * number - 2)
}

// The words have this many batches, each with a real kind and an end that's a size.
pub spec fn can_load(words: [u32], count: Int) -> Bool {
  3 * count <= words.size and every number in 0..count {
    stored_tag(words, number) < 3 * 65_536 and stored_start(words, number + 1) <= 1 << 56
  }
}

pub spec fn are_batches_of(words: [u32], count: Int, calls: [DrawCall]) -> Bool {
  stored_start(words, count) == calls.size
    and (every number in 0..count {
      stored_start(words, number) < stored_start(words, number + 1) <= calls.size
    })
    and (every number in 0..count {
      every i in stored_start(words, number)..stored_start(words, number + 1) {
        tag_of(calls[i].key) == stored_tag(words, number)
      }
    })
    and every number in 1..count { stored_tag(words, number - 1) != stored_tag(words, number) }
}
