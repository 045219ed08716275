// A stable radix sort of draw calls, which takes their keys a byte at a time, lowest byte first.

import ./call { DrawCall, words_per_call }
import ./histogram { Histograms, byte_of, count_bytes, key_bytes }
import ./wide

// Sorts the calls by key, and returns how many bytes needed a pass. What's in the scratch space
// doesn't matter, before or after.
pub fn sort(edit calls: [DrawCall], edit scratch: [u32]) -> Int {
  require scratch.size == words_per_call * calls.size
  tested claim calls == (old calls).sorted_by(key_bits)
  claim never allocates
  claim terminates

  if calls.is_empty() { return 0 }
  var histograms = [[0; 256]; key_bytes]
  count_bytes(calls, edit histograms)
  varies = varying_places(calls, histograms)
  wide.sort(edit calls, edit scratch, histograms, varies)
  varies.count(it_varies => it_varies)
}

fn key_bits(call: DrawCall) -> u32 { call.key.bits }

// A byte is the same in every key if they're all in the first one's bucket.
fn varying_places(calls: [DrawCall], histograms: Histograms) -> [Bool; key_bytes] {
  require not calls.is_empty()

  var varies = [false; key_bytes]
  for place, histogram in histograms {
    varies[place] = histogram[byte_of(calls[0].key, place)] != calls.size
  }

  varies
}
