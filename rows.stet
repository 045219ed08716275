// Picks some of eight words at once, with no branch. In a `simd fn`, a row is one vector.

part proofs/lanes

pub const row_size = 8

pub type Row = [u32; row_size]
pub type Lane = Int where 0 <= it < row_size

// A set of a row's lanes, with bit k for lane k.
pub type Lanes = u8

pub spec fn has_lane(lanes: Int, lane: Lane) -> Bool { (lanes >> lane) % 2 == 1 }

// The words in those of the first few lanes that are in the set.
pub spec fn in_lanes(row: Row, lanes: Int, limit: Int) -> [u32] {
  require 0 <= limit <= row_size
  decreases limit
  claim result.size == lanes_below(lanes, limit)

  if limit == 0 { return [] }
  in_lanes(row, lanes, limit - 1) + if has_lane(lanes, limit - 1) { [row[limit - 1]] } else { [] }
}

pub inline fn load(words: [u32], at: Size) -> Row {
  require at + row_size <= words.size
  claim result == words[at..at + row_size]

  var row = [u32(0); row_size]
  for k in 0..row_size { row[k] = words[at + k] }
  row
}

pub inline fn lanes_where(is_wanted: fn(Lane) -> Bool) -> Lanes {
  claim every k in 0..row_size { has_lane(result, k) == is_wanted(k) }

  var lanes: u32 = 0
  for k in 0..row_size {
    lanes |= if is_wanted(k) { u32(1) << k } else { 0 }
  }

  u8(lanes)
}

// Stores the words in those lanes, in order, and returns how many there are. It writes a whole
// row, so it also overwrites what follows them.
pub inline fn store_lanes(row: Row, lanes: Lanes, edit to: [u32], at: Size) -> Size {
  require at + row_size <= to.size
  claim result <= row_size
  claim to[..at + result] == (old to)[..at] + in_lanes(row, lanes, row_size)

  proof lane_lists_pick_lanes(row, lanes, row_size)
  proof ones_are_lanes(lanes)
  var packed = [u32(0); row_size]
  for k in 0..row_size { packed[k] = row[lane_lists[lanes][k] % row_size] }
  to[at..at + row_size].copy_from(packed)
  lanes.count_ones()
}

// For each set of lanes, their numbers in order, and then zeros.
const lane_lists = list_lanes()

fn list_lanes() -> [Row; 256] {
  claim every lanes in 0..256 { lists_lanes(result[lanes], lanes, row_size) }

  var lists = [[u32(0); row_size]; 256]
  for lanes in 0..256 {
    var size = 0
    for k in 0..row_size {
      invariant size == lanes_below(lanes, k) and lists_lanes(lists[lanes], lanes, k)

      if ((lanes >> k) & 1) == 1 {
        lists[lanes][size] = u32(k)
        size += 1
      }
    }
  }

  lists
}
