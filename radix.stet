// A stable radix sort of draw calls, which takes their keys a byte at a time, lowest byte first.

import ./call { DrawCall, words_per_call }
import ./histogram { is_varying, count_bytes }
import ./key { rank }
import ./model
import ./narrow
import ./places { key_bytes, layer_low_place, material_low_place }
import ./wide

// What a frame needs for the narrow passes to be faster than the wide ones. Tests lower these.
pub data BreakEven {
  // Below this size, the narrow passes spend more on their larger tables than they save.
  calls: Size = 2500,

  // Their last two passes start afresh for each material, which costs what they save on this many.
  calls_per_material: u8 = 20,
}

// Sorts the calls by key, and returns how many passes it made. What's in the scratch space
// doesn't matter, before or after. The whole choice between the narrow and wide passes is here.
pub fn sort(
  edit calls: [DrawCall],
  edit scratch: [u32],
  break_even: BreakEven = BreakEven {},
) -> Int {
  require scratch.size == words_per_call * calls.size
  claim calls == (old calls).sorted_by(call => rank(call.key))
  claim result == model.varying_bytes(old calls, key_bytes)
  claim never panics
  claim never allocates
  claim terminates

  // One opening pass counts each call once. If a tally starts it, `count_bytes` only gets the rest.
  claim narrow.Tally.of.calls.size <= 1 and count_bytes.calls.size <= 1
  claim before narrow.Tally.of(_) { count_bytes never called }
  claim before count_bytes(rest, _) {
    narrow.Tally.of never called
      or (last narrow.Tally.of returned tally and rest == (old calls)[tally.size..])
  }

  proof model.eight_passes_are_a_stable_sort(calls)
  if calls.is_empty() { return 0 }

  // These take 16 KiB of stack whichever way a frame goes, and a second set wouldn't fit in 64 KiB.
  var histograms = [[0; 256]; key_bytes], tallied: Size = 0

  // The size is tested first, since a tally's tables are slow to clear and sum for a small frame.
  if break_even.calls <= calls.size <= narrow.max_calls {
    tally = narrow.Tally.of(calls)
    tally.fill_in(edit histograms)
    tallied = tally.size

    // The narrow passes need every key to be small, and can't skip either low byte.
    is_narrow = tallied == calls.size
      and is_varying(histograms, calls, material_low_place)
      and is_varying(histograms, calls, layer_low_place)
      and calls.size >= break_even.calls_per_material * tally.materials_used()
    if is_narrow {
      return narrow.sort(edit calls, edit scratch, tally, histograms)
    }
  }

  count_bytes(calls[tallied..], edit histograms)
  wide.sort(edit calls, edit scratch, histograms)
}
