// Why the table of lane numbers packs a row as a filter would.

part of rows

spec fn lanes_below(lanes: Int, limit: Int) -> Int {
  require 0 <= limit <= row_size
  decreases limit
  claim 0 <= result <= limit

  if limit == 0 {
    0
  } else {
    lanes_below(lanes, limit - 1) + Int(has_lane(lanes, limit - 1))
  }
}

// The list begins with the numbers of the set's lanes, up to the limit.
spec fn lists_lanes(list: Row, lanes: Int, limit: Int) -> Bool {
  require 0 <= limit <= row_size

  every k in 0..limit {
    if has_lane(lanes, k) {
      lanes_below(lanes, k) < lanes_below(lanes, limit) and list[lanes_below(lanes, k)] == k
    }
  }
}

proof fn ones_are_lanes(lanes: Lanes) { claim lanes.count_ones() == lanes_below(lanes, row_size) }

proof fn lane_lists_pick_lanes(row: Row, lanes: Lanes, limit: Int) {
  require 0 <= limit <= row_size
  decreases limit
  claim every i, word in in_lanes(row, lanes, limit) {
    word == row[lane_lists[lanes][i] % row_size]
  }

  prove lists_lanes(lane_lists[lanes], lanes, row_size)

  if limit > 0 { lane_lists_pick_lanes(row, lanes, limit - 1) }
}

pub proof fn lanes_are_a_filter(row: Row, lanes: Lanes, limit: Int, is_wanted: fn(u32) -> Bool) {
  require 0 <= limit <= row_size, every k in 0..row_size { has_lane(lanes, k) == is_wanted(row[k]) }
  decreases limit
  claim in_lanes(row, lanes, limit) == row[..limit].filter(is_wanted)

  if limit > 0 { lanes_are_a_filter(row, lanes, limit - 1, is_wanted) }
}
