// Why positions can stand in for ids: the counts and the passes only look at keys.

part of narrow

spec fn have_same_materials(a: [DrawCall], b: [DrawCall]) -> Bool {
  every high in 0..materials / 256 {
    every low in 0..256 { material_count(a, high, low) == material_count(b, high, low) }
  }
}

proof fn ids_leave_counts_alone(calls: [DrawCall], ids: [u32]) {
  claim have_same_materials(with_ids(calls, ids), calls)
  claim every place in 0..key_bytes {
    every value in 0..256 {
      bucket_size(with_ids(calls, ids), place, value) == bucket_size(calls, place, value)
    }
  }

  claim every place in 0..key_bytes {
    byte_varies(with_ids(calls, ids), place) == byte_varies(calls, place)
  }
}

proof fn ids_follow_bucket(calls: [DrawCall], ids: [u32], place: Int, value: Int) {
  claim with_ids(bucket(calls, place, value), ids) == bucket(with_ids(calls, ids), place, value)
}

proof fn ids_follow_pass(calls: [DrawCall], ids: [u32], place: Int, limit: Int) {
  decreases limit
  claim with_ids(model.buckets_below(calls, place, limit), ids)
    == model.buckets_below(with_ids(calls, ids), place, limit)

  if limit > 0 {
    ids_follow_pass(calls, ids, place, limit - 1)
    ids_follow_bucket(calls, ids, place, limit - 1)
  }
}

proof fn ids_follow_passes(calls: [DrawCall], ids: [u32], bytes: Int) {
  decreases bytes
  claim with_ids(after_passes(calls, bytes), ids) == after_passes(with_ids(calls, ids), bytes)

  if bytes > 0 {
    earlier = after_passes(calls, bytes - 1)
    ids_follow_passes(calls, ids, bytes - 1)
    ids_follow_pass(earlier, ids, bytes - 1, 256)
  }
}
