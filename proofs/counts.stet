// How the sizes and starts of buckets add up.

part of model

pub proof fn starts_step(calls: [DrawCall], place: Int, value: Int) {
  claim bucket_start(calls, place, value + 1)
    == bucket_start(calls, place, value) + bucket_size(calls, place, value)
}

pub proof fn sizes_step(calls: [DrawCall], place: Int, at: Int) {
  require 0 <= at < calls.size
  claim every value in 0..256 {
    bucket_size(calls[..at + 1], place, value)
      == bucket_size(calls[..at], place, value) + Int(digit(calls[at], place) == value)
  }
}

// A byte is the same in every key if they're all in the first one's bucket.
pub proof fn one_bucket_has_all(calls: [DrawCall], place: Int) {
  require calls.size > 0
  claim byte_varies(calls, place)
    == (bucket_size(calls, place, digit(calls[0], place)) != calls.size)
}
