// A stable radix sort of draw calls, which takes their keys a byte at a time, lowest byte first.

import ./call { DrawCall, words_per_call }
import ./histogram { Histograms, are_histograms, count_bytes }
import ./key { rank }
import ./model { after_passes, byte_varies }
import ./narrow
import ./places { byte_of, key_bytes, layer_low_place, material_low_place }
import ./wide

// Below this size, the narrow passes spend more on their larger tables than they save.
const smallest_narrow_frame = 2500

// Sorts the calls by key, and returns how many passes it made. What's in the scratch space
// doesn't matter, before or after. With `prefer_narrow`, tests get the narrow passes even for a
// frame that's too small to gain by them.
pub fn sort(edit calls: [DrawCall], edit scratch: [u32], prefer_narrow: Bool = false) -> Int {
  require scratch.size == words_per_call * calls.size
  claim calls == (old calls).sorted_by(call => rank(call.key))
  claim result == model.varying_bytes(old calls, key_bytes)
  claim never panics
  claim never allocates
  claim terminates

  // One opening pass counts each call once. If a tally starts it, `count_bytes` only gets the rest.
  claim narrow.Tally.of.calls.size <= 1 and count_bytes.calls.size <= 1
  claim before narrow.Tally.of(_) { count_bytes never called }
  claim before count_bytes(rest, _) {
    narrow.Tally.of never called
      or (last narrow.Tally.of returned tally and rest == (old calls)[tally.size..])
  }

  proof model.eight_passes_are_a_stable_sort(calls)
  if calls.is_empty() { return 0 }

  // These take 16 KiB of stack whichever way a frame goes, and a second set wouldn't fit in 64 KiB.
  var histograms = [[0; 256]; key_bytes]
  if (prefer_narrow or calls.size >= smallest_narrow_frame) and calls.size <= narrow.max_calls {
    return sort_large(edit calls, edit scratch, edit histograms, prefer_narrow)
  }

  count_bytes(calls, edit histograms)
  varies = varying_places(calls, histograms)
  wide.sort(edit calls, edit scratch, histograms, varies)
}

// Uses the narrow passes if the calls turn out to suit them.
fn sort_large(
  edit calls: [DrawCall],
  edit scratch: [u32],
  edit histograms: Histograms,
  prefer_narrow: Bool,
) -> Int {
  require scratch.size == words_per_call * calls.size, 0 < calls.size <= narrow.max_calls
  proved require are_histograms(histograms, [])
  claim calls == after_passes(old calls, key_bytes)
  claim result == model.varying_bytes(old calls, key_bytes)
  claim narrow.Tally.of.calls.size <= 1 and count_bytes.calls.size <= 1

  // There's still just one opening pass, since `count_bytes` goes on from where the tally stopped.
  tally = narrow.Tally.of(calls)
  tally.fill_in(edit histograms)
  count_bytes(calls[tally.size..], edit histograms)
  varies = varying_places(calls, histograms)

  // The narrow passes can't skip either low byte.
  can_be_narrow =
    tally.size == calls.size and varies[material_low_place] and varies[layer_low_place]
  if can_be_narrow and (prefer_narrow or tally.is_worthwhile()) {
    narrow.sort(edit calls, edit scratch, tally, histograms)
  } else {
    wide.sort(edit calls, edit scratch, histograms, varies)
  }
}

// A byte is the same in every key if they're all in the first one's bucket.
fn varying_places(calls: [DrawCall], histograms: Histograms) -> [Bool; key_bytes] {
  require not calls.is_empty()
  proved require are_histograms(histograms, calls)
  claim every place in 0..key_bytes { result[place] == byte_varies(calls, place) }

  var varies = [false; key_bytes]
  for place, histogram in histograms {
    varies[place] = histogram[byte_of(calls[0], place)] != calls.size
  }

  varies
}
