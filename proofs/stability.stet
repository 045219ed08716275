// Why eight passes make a stable sort. Each call is tagged with its position in the order of
// arrival, and after n passes the calls are in order of their n lowest bytes and then their tags.

part of model

spec data Tagged { call: DrawCall, arrival: Int }

spec fn with_tags(calls: [DrawCall]) -> [Tagged] {
  decreases calls.size
  claim result.size == calls.size
  claim every i in 0..calls.size { result[i].call == calls[i] and result[i].arrival == i }

  call = calls.last() else return []
  with_tags(calls[..calls.size - 1]) + [Tagged { call, arrival: calls.size - 1 }]
}

spec fn without_tags(tagged: [Tagged]) -> [DrawCall] { tagged.map(each => each.call) }

spec fn tagged_bucket(tagged: [Tagged], place: Int, value: Int) -> [Tagged] {
  tagged.filter(each => digit(each.call, place) == value)
}

spec fn tagged_below(tagged: [Tagged], place: Int, limit: Int) -> [Tagged] {
  decreases limit
  claim every each in result { digit(each.call, place) < limit }

  if limit <= 0 { return [] }
  tagged_below(tagged, place, limit - 1) + tagged_bucket(tagged, place, limit - 1)
}

spec fn tagged_after_passes(calls: [DrawCall], bytes: Int) -> [Tagged] {
  decreases bytes

  if bytes <= 0 { return with_tags(calls) }
  tagged_below(tagged_after_passes(calls, bytes - 1), bytes - 1, 256)
}

// Compares by the lowest bytes, and then by arrival.
spec fn precedes(a: Tagged, b: Tagged, bytes: Int) -> Bool {
  decreases bytes

  if bytes <= 0 { return a.arrival < b.arrival }
  if digit(a.call, bytes - 1) == digit(b.call, bytes - 1) { return precedes(a, b, bytes - 1) }
  digit(a.call, bytes - 1) < digit(b.call, bytes - 1)
}

spec fn is_ordered(tagged: [Tagged], bytes: Int) -> Bool {
  every j in 0..tagged.size {
    every i in 0..j { precedes(tagged[i], tagged[j], bytes) }
  }
}

proof fn tags_follow_bucket(tagged: [Tagged], place: Int, value: Int) {
  claim without_tags(tagged_bucket(tagged, place, value))
    == bucket(without_tags(tagged), place, value)
}

proof fn tags_follow_pass(tagged: [Tagged], place: Int, limit: Int) {
  decreases limit
  claim without_tags(tagged_below(tagged, place, limit))
    == buckets_below(without_tags(tagged), place, limit)

  if limit > 0 {
    tags_follow_pass(tagged, place, limit - 1)
    tags_follow_bucket(tagged, place, limit - 1)
  }
}

proof fn pass_keeps_tagged(tagged: [Tagged], place: Int, limit: Int, one: Tagged) {
  claim tagged_below(tagged, place, limit).count_of(one)
    == if digit(one.call, place) < limit { tagged.count_of(one) } else { 0 }
}

proof fn pass_orders_one_more_byte(tagged: [Tagged], place: Int, limit: Int) {
  require place >= 0, is_ordered(tagged, place)
  decreases limit
  claim is_ordered(tagged_below(tagged, place, limit), place + 1)

  if limit > 0 { pass_orders_one_more_byte(tagged, place, limit - 1) }
}

proof fn tags_follow_passes(calls: [DrawCall], bytes: Int) {
  require bytes >= 0
  decreases bytes
  claim without_tags(tagged_after_passes(calls, bytes)) == after_passes(calls, bytes)
  claim is_permutation(tagged_after_passes(calls, bytes), with_tags(calls))
  claim is_ordered(tagged_after_passes(calls, bytes), bytes)

  if bytes > 0 {
    earlier = tagged_after_passes(calls, bytes - 1)
    later = tagged_below(earlier, bytes - 1, 256)
    tags_follow_passes(calls, bytes - 1)
    tags_follow_pass(earlier, bytes - 1, 256)
    pass_orders_one_more_byte(earlier, bytes - 1, 256)
    prove every one in later + earlier { later.count_of(one) == earlier.count_of(one) } by {
      pass_keeps_tagged(earlier, bytes - 1, 256, one)
    }
  }
}

proof fn arrivals_are_distinct(size: Int, arrival: Int) {
  claim range_list(0, size).count_of(arrival) == Int(0 <= arrival < size)
}

proof fn eight_bytes_are_the_key(a: Tagged, b: Tagged) {
  require precedes(a, b, 8)
  claim rank(a.call.key) < rank(b.call.key)
    or (rank(a.call.key) == rank(b.call.key) and a.arrival < b.arrival)
}

proof fn tags_are_sources(calls: [DrawCall], tagged: [Tagged]) {
  require is_permutation(tagged, with_tags(calls)), is_ordered(tagged, 8)
  claim is_gathered(without_tags(tagged), calls, tagged.map(each => each.arrival))
  claim every j in 0..tagged.size {
    every i in 0..j {
      rank(tagged[i].call.key) < rank(tagged[j].call.key)
        or (rank(tagged[i].call.key) == rank(tagged[j].call.key)
          and tagged[i].arrival < tagged[j].arrival)
    }
  } by {
    eight_bytes_are_the_key(tagged[i], tagged[j])
  }

  sources = tagged.map(each => each.arrival)
  prove with_tags(calls).map(each => each.arrival) == range_list(0, calls.size)
  prove every source in 0..calls.size { sources.count_of(source) == 1 } by {
    arrivals_are_distinct(calls.size, source)
  }
}

pub proof fn bits_sort_as_parts_do(calls: [DrawCall]) {
  spec by_bits = calls.sorted_by(call => rank(call.key))
  spec by_parts = calls.sorted_by(call => drawing_order(call.key))
  claim by_bits == by_parts

  prove every a: DrawCall {
    every b: DrawCall {
      (rank(a.key) < rank(b.key)) == (drawing_order(a.key) < drawing_order(b.key))
    }
  } by {
    bits_give_drawing_order(a.key, b.key)
  }

  stable_sorts_agree(by_bits, by_parts, calls, (a, b) => rank(a.key) < rank(b.key))
}

// The calls that are picked all tie with this one.
spec fn all_tie(is_picked: fn(DrawCall) -> Bool, one: DrawCall) -> Bool {
  every call: DrawCall {
    every place in 0..8 {
      not is_picked(call) or digit(call, place) == digit(one, place)
    }
  }
}

proof fn bucket_keeps_ties(
  calls: [DrawCall],
  place: Int,
  value: Int,
  is_picked: fn(DrawCall) -> Bool,
  one: DrawCall,
) {
  require 0 <= place < 8, all_tie(is_picked, one)
  claim bucket(calls, place, value).filter(is_picked)
    == if digit(one, place) == value { calls.filter(is_picked) } else { [] }
}

proof fn buckets_keep_ties(
  calls: [DrawCall],
  place: Int,
  limit: Int,
  is_picked: fn(DrawCall) -> Bool,
  one: DrawCall,
) {
  require 0 <= place < 8, all_tie(is_picked, one)
  decreases limit
  claim buckets_below(calls, place, limit).filter(is_picked)
    == if digit(one, place) < limit { calls.filter(is_picked) } else { [] }

  if limit > 0 {
    buckets_keep_ties(calls, place, limit - 1, is_picked, one)
    bucket_keeps_ties(calls, place, limit - 1, is_picked, one)
  }
}

pub proof fn passes_keep_ties(
  calls: [DrawCall],
  bytes: Int,
  is_picked: fn(DrawCall) -> Bool,
  one: DrawCall,
) {
  require bytes <= 8, all_tie(is_picked, one)
  decreases bytes
  claim after_passes(calls, bytes).filter(is_picked) == calls.filter(is_picked)

  if bytes > 0 {
    earlier = after_passes(calls, bytes - 1)
    passes_keep_ties(calls, bytes - 1, is_picked, one)
    buckets_keep_ties(earlier, bytes - 1, 256, is_picked, one)
  }
}
