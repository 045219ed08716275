// Picks some of eight words at once, with no branch. In a `simd fn`, a row is one vector.

pub const row_size = 8

pub type Row = [u32; row_size]
pub type Lane = Int where 0 <= it < row_size

// A set of a row's lanes, with bit k for lane k.
pub type Lanes = u8

pub inline fn load(words: [u32], at: Size) -> Row {
  require at + row_size <= words.size

  var row = [u32(0); row_size]
  for k in 0..row_size { row[k] = words[at + k] }
  row
}

pub inline fn lanes_where(is_wanted: fn(Lane) -> Bool) -> Lanes {
  var lanes: u32 = 0
  for k in 0..row_size {
    lanes |= if is_wanted(k) { u32(1) << k } else { 0 }
  }

  u8(lanes)
}

// Stores the words in those lanes, in order, and returns how many there are. It writes a whole
// row, so it also overwrites what follows them.
pub inline fn store_lanes(row: Row, lanes: Lanes, edit to: [u32], at: Size) -> Size {
  var packed = [u32(0); row_size]
  for k in 0..row_size { packed[k] = row[lane_lists[lanes][k] % row_size] }
  to[at..at + row_size].copy_from(packed)
  lanes.count_ones()
}

// For each set of lanes, their numbers in order, and then zeros.
const lane_lists = list_lanes()

fn list_lanes() -> [Row; 256] {
  var lists = [[u32(0); row_size]; 256]
  for lanes in 0..256 {
    var size = 0
    for k in 0..row_size {
      if ((lanes >> k) & 1) == 1 {
        lists[lanes][size] = u32(k)
        size += 1
      }
    }
  }

  lists
}
