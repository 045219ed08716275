// What the passes are meant to do, for claims to compare the real ones with. None of it runs.
//
// A `proved require` or a type's claim mustn't call an ordinary function of ours, even through a
// spec function. It would only be proved supposing that the call returns, and an importer's
// `must not panic` would then reject the package's guards.

part proofs/pass, proofs/stability

import ./call { DrawCall }
import ./key { bits_give_drawing_order, drawing_order, rank }

// One of the bytes that a call is sorted by, where place 0 is the least significant. The code that
// runs has `byte_of`, which is proved to agree, so this works out the layout for itself.
pub spec fn digit(call: DrawCall, place: Int) -> Int {
  opaque

  claim 0 <= result < 256

  base = Int(call.key.base)
  extra = min(Int(call.key.extra), 2 * 16_777_216)  // An overlay's material is left out.
  match place {
    0 => extra % 256
    1 => extra / 256 % 256
    2 => extra / 65_536 % 256
    3 => base % 256
    4 => base / 256 % 256
    5 => extra / 16_777_216
    6 => base / 65_536 % 256
    else => base / 16_777_216
  }
}

// Whether `digit` takes this byte from the key's base.
pub spec fn is_base_digit(place: Int) -> Bool { place is 3 | 4 | 6 | 7 }

// Whether the keys differ in this byte.
pub spec fn byte_varies(calls: [DrawCall], place: Int) -> Bool {
  any a in calls {
    any b in calls { digit(a, place) != digit(b, place) }
  }
}

// Whether every call is solid at depth 0, which is when its key's `extra` is 0.
pub spec fn have_no_extra(calls: [DrawCall]) -> Bool {
  every call in calls { call.key.extra == 0 }
}

// How many of the lowest bytes vary.
pub spec fn varying_bytes(calls: [DrawCall], bytes: Int) -> Int {
  decreases bytes

  if bytes <= 0 {
    0
  } else {
    varying_bytes(calls, bytes - 1) + Int(byte_varies(calls, bytes - 1))
  }
}

pub spec fn bucket_size(calls: [DrawCall], place: Int, value: Int) -> Int {
  calls.count(call => digit(call, place) == value)
}

// Where a bucket starts, once a pass has laid them end to end.
pub spec fn bucket_start(calls: [DrawCall], place: Int, value: Int) -> Int {
  calls.count(call => digit(call, place) < value)
}

// The calls that have this value at the place, in the order that they're in.
pub spec fn bucket(calls: [DrawCall], place: Int, value: Int) -> [DrawCall] {
  claim result.size == bucket_size(calls, place, value)
  claim every call in result { digit(call, place) == value }

  calls.filter(call => digit(call, place) == value)
}

pub spec fn buckets_below(calls: [DrawCall], place: Int, limit: Int) -> [DrawCall] {
  decreases limit
  claim every call in result { digit(call, place) < limit }

  if limit <= 0 { return [] }
  buckets_below(calls, place, limit - 1) + bucket(calls, place, limit - 1)
}

// A pass lays the buckets end to end.
pub spec fn after_pass(calls: [DrawCall], place: Int) -> [DrawCall] {
  opaque

  claim result.size == calls.size by { buckets_end_at_next_start(calls, place, 256) }

  buckets_below(calls, place, 256)
}

// The calls after a pass for each of their lowest bytes, with none skipped.
pub spec fn after_passes(calls: [DrawCall], bytes: Int) -> [DrawCall] {
  decreases bytes

  if bytes <= 0 { calls } else { after_pass(after_passes(calls, bytes - 1), bytes - 1) }
}

pub proof fn eight_passes_are_a_stable_sort(calls: [DrawCall]) {
  claim after_passes(calls, 8) == calls.sorted_by(call => rank(call.key))

  tagged = tagged_after_passes(calls, 8)
  sources = tagged.map(each => each.arrival)
  sorted = after_passes(calls, 8)
  tags_follow_passes(calls, 8)
  tags_are_sources(calls, tagged)
  keeps_ties_by_indexes(sorted, calls, sources, (a, b) => rank(a.key) < rank(b.key))
  stable_sorts_agree(
    sorted,
    calls.sorted_by(call => rank(call.key)),
    calls,
    (a, b) => rank(a.key) < rank(b.key),
  )
}
