// Where a pass puts each call, and what it leaves as it was.

part of model

pub proof fn starts_step(calls: [DrawCall], place: Int, value: Int) {
  claim bucket_start(calls, place, value + 1)
    == bucket_start(calls, place, value) + bucket_size(calls, place, value)
}

proof fn buckets_end_at_next_start(calls: [DrawCall], place: Int, limit: Int) {
  claim buckets_below(calls, place, limit).size == bucket_start(calls, place, limit)
}

proof fn bucket_is_at_its_start(calls: [DrawCall], place: Int, value: Int, limit: Int) {
  require 0 <= value < limit
  decreases limit

  spec start = bucket_start(calls, place, value)
  spec end = bucket_start(calls, place, value + 1)
  claim start <= end <= buckets_below(calls, place, limit).size
  claim buckets_below(calls, place, limit)[start..end] == bucket(calls, place, value)
  claim buckets_below(calls, place, limit)[..start] == buckets_below(calls, place, value)

  buckets_end_at_next_start(calls, place, value)
  if value < limit - 1 { bucket_is_at_its_start(calls, place, value, limit - 1) }
}

pub proof fn pass_has_bucket(calls: [DrawCall], place: Int, value: Int) {
  require 0 <= value < 256

  spec start = bucket_start(calls, place, value)
  spec end = bucket_start(calls, place, value + 1)
  claim end == start + bucket_size(calls, place, value)
  claim 0 <= start <= end <= calls.size
  claim after_pass(calls, place)[start..end] == bucket(calls, place, value)
  claim after_pass(calls, place)[..start] == buckets_below(calls, place, value)

  bucket_is_at_its_start(calls, place, value, 256)
}

proof fn slot_is_in_a_bucket(calls: [DrawCall], place: Int, limit: Int, slot: Int) {
  require 0 <= slot < buckets_below(calls, place, limit).size
  decreases limit

  spec value = digit(buckets_below(calls, place, limit)[slot], place)
  claim bucket_start(calls, place, value) <= slot < bucket_start(calls, place, value + 1)

  buckets_end_at_next_start(calls, place, limit)
  if slot < buckets_below(calls, place, limit - 1).size {
    slot_is_in_a_bucket(calls, place, limit - 1, slot)
  }
}

// So once every bucket is full, every slot is.
pub proof fn buckets_cover_slots(calls: [DrawCall], place: Int) {
  claim every slot, call in after_pass(calls, place) {
    bucket_start(calls, place, digit(call, place)) <= slot
      and slot < bucket_start(calls, place, digit(call, place) + 1)
  } by {
    slot_is_in_a_bucket(calls, place, 256, slot)
  }
}

proof fn bucket_splits(calls: [DrawCall], place: Int, at: Int, value: Int) {
  require 0 <= at <= calls.size
  claim bucket(calls, place, value)
    == bucket(calls[..at], place, value) + bucket(calls[at..], place, value)

  // A bucket is a filter, which goes through the two parts in turn.
  filter_join(calls[..at], calls[at..], call => digit(call, place) == value)
}

pub proof fn call_is_in_its_bucket(calls: [DrawCall], place: Int, at: Int) {
  require 0 <= at < calls.size

  spec value = digit(calls[at], place)
  claim bucket_size(calls[..at], place, value) < bucket(calls, place, value).size
  claim bucket(calls, place, value)[bucket_size(calls[..at], place, value)] == calls[at]

  // The call is a stretch of one.
  prove bucket(calls[at..at + 1], place, value) == [calls[at]]
  stretch_is_in_its_bucket(calls, place, at, at + 1, value)
}

// Where a pass puts the call at this position, if it has this value.
pub spec fn slot_for(calls: [DrawCall], place: Int, at: Int, value: Int) -> Int {
  require 0 <= at <= calls.size

  bucket_start(calls, place, value) + bucket_size(calls[..at], place, value)
}

pub proof fn call_goes_to_its_slot(calls: [DrawCall], place: Int, at: Int) {
  require 0 <= at < calls.size

  spec slot = slot_for(calls, place, at, digit(calls[at], place))
  claim 0 <= slot < calls.size and after_pass(calls, place)[slot] == calls[at]
  claim every value in 0..256 {
    slot_for(calls, place, at + 1, value)
      == slot_for(calls, place, at, value) + Int(digit(calls[at], place) == value)
  }

  call_is_in_its_bucket(calls, place, at)
  pass_has_bucket(calls, place, digit(calls[at], place))
}

pub proof fn slots_span_the_buckets(calls: [DrawCall], place: Int) {
  claim every value in 0..256 {
    slot_for(calls, place, 0, value) == bucket_start(calls, place, value)
      and slot_for(calls, place, calls.size, value) == bucket_start(calls, place, value + 1)
  }
}

proof fn buckets_keep_calls(calls: [DrawCall], place: Int, limit: Int, call: DrawCall) {
  claim buckets_below(calls, place, limit).count_of(call)
    == if digit(call, place) < limit { calls.count_of(call) } else { 0 }
}

pub proof fn pass_is_a_permutation(calls: [DrawCall], place: Int) {
  claim is_permutation(after_pass(calls, place), calls)

  moved = after_pass(calls, place)
  prove every call in moved + calls { moved.count_of(call) == calls.count_of(call) } by {
    buckets_keep_calls(calls, place, 256, call)
  }
}

// So the opening pass's counts are still right when each byte's turn comes.
pub proof fn pass_keeps_counts(calls: [DrawCall], place: Int) {
  claim every other in 0..8 {
    every value in 0..256 {
      bucket_size(after_pass(calls, place), other, value) == bucket_size(calls, other, value)
    }
  }

  claim every other in 0..8 {
    byte_varies(after_pass(calls, place), other) == byte_varies(calls, other)
  }

  pass_is_a_permutation(calls, place)
}

proof fn one_bucket_is_all(calls: [DrawCall], place: Int, value: Int, limit: Int) {
  require value >= 0, every call in calls { digit(call, place) == value }
  claim buckets_below(calls, place, limit) == if value < limit { calls } else { [] }
}

pub proof fn constant_byte_needs_no_pass(calls: [DrawCall], place: Int) {
  require not byte_varies(calls, place)
  claim after_pass(calls, place) == calls

  if calls.size > 0 { one_bucket_is_all(calls, place, digit(calls[0], place), 256) }
}

// A stretch of the calls makes a stretch of each bucket.
pub proof fn stretch_is_in_its_bucket(
  calls: [DrawCall],
  place: Int,
  from: Int,
  to: Int,
  value: Int,
) {
  require 0 <= from <= to <= calls.size

  spec start = bucket_size(calls[..from], place, value)
  spec end = bucket_size(calls[..to], place, value)
  claim end == start + bucket_size(calls[from..to], place, value)
  claim 0 <= start <= end <= bucket_size(calls, place, value)
  claim bucket(calls, place, value)[start..end] == bucket(calls[from..to], place, value)

  // Cut off what follows the stretch.
  prove end <= bucket(calls, place, value).size
    and bucket(calls, place, value)[..end] == bucket(calls[..to], place, value)

  // Then cut off what comes before it.
  prove bucket(calls[..to], place, value)[start..] == bucket(calls[from..to], place, value) by {
    bucket_splits(calls[..to], place, from, value)  // The rest splits in the same way.
  }
}

pub proof fn stretch_goes_to_its_slots(
  calls: [DrawCall],
  place: Int,
  from: Int,
  to: Int,
  value: Int,
) {
  require 0 <= from <= to <= calls.size, 0 <= value < 256

  spec start = slot_for(calls, place, from, value)
  spec end = slot_for(calls, place, to, value)
  claim end == start + bucket_size(calls[from..to], place, value)
  claim 0 <= start <= end <= calls.size
  claim after_pass(calls, place)[start..end] == bucket(calls[from..to], place, value)

  stretch_is_in_its_bucket(calls, place, from, to, value)
  pass_has_bucket(calls, place, value)
}

pub proof fn extra_is_four_digits(calls: [DrawCall]) {
  claim have_no_extra(calls)
    == (bucket_size(calls, 0, 0) == calls.size
      and bucket_size(calls, 1, 0) == calls.size
      and bucket_size(calls, 2, 0) == calls.size
      and bucket_size(calls, 5, 0) == calls.size)
}
