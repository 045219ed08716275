// Why positions can stand in for ids: the counts and the passes only look at keys.

part of narrow

spec fn have_same_materials(a: [DrawCall], b: [DrawCall]) -> Bool {
  every high in 0..materials / 256 {
    every low in 0..256 { material_count(a, high, low) == material_count(b, high, low) }
  }
}

proof fn ids_leave_counts_alone(calls: [DrawCall], ids: [u32]) {
  claim have_same_materials(with_ids(calls, ids), calls)
  claim every place in 0..4 {
    every value in 0..256 {
      bucket_size(with_ids(calls, ids), place, value) == bucket_size(calls, place, value)
    }
  }

  claim every place in 0..4 {
    byte_varies(with_ids(calls, ids), place) == byte_varies(calls, place)
  }
}
