// Says what each of the bytes that calls are sorted by holds, and reads one from a key.

import ./call { DrawCall }
import ./key { sorted_extra }
import ./model { digit, is_base_digit }

// One of the two words of a key, whose layout is in key.stet.
pub type KeyWord = base | extra

type Shift = Int where 0 <= it <= 24

// The bytes go least significant first, and are named for what a solid call keeps in them. In the
// first five, a translucent call has its material and then its nearness, and an overlay has zeros.
table KeyByte   | word: KeyWord | shift: Shift {
  depth_low     | :extra        | 0
  depth_middle  | :extra        | 8
  depth_high    | :extra        | 16
  material_low  | :base         | 0
  material_high | :base         | 8
  kind          | :extra        | 24
  layer_low     | :base         | 16
  layer_high    | :base         | 24
}

pub const key_bytes = KeyByte.all.size

// A byte's place is its row in that table.
pub type BytePlace = Int where 0 <= it < key_bytes

pub const material_low_place = Int(KeyByte.material_low)
pub const material_high_place = Int(KeyByte.material_high)
pub const kind_place = Int(KeyByte.kind)
pub const layer_low_place = Int(KeyByte.layer_low)
pub const layer_high_place = Int(KeyByte.layer_high)

pub fn word_at(place: BytePlace) -> KeyWord {
  claim (result is :base) == is_base_digit(place)

  KeyByte.all[place].word
}

pub fn byte_of(call: DrawCall, place: BytePlace) -> u8 {
  claim result == digit(call, place)

  byte_in(call, place, word_at(place))
}

// This is for a loop that's built for just one of a key's words.
pub inline fn byte_in(call: DrawCall, place: BytePlace, word: KeyWord) -> u8 {
  proved require (word is :base) == is_base_digit(place)
  claim result == digit(call, place)

  bits = if word is :base { call.key.base } else { sorted_extra(call.key) }
  u8.wrap(bits >> KeyByte.all[place].shift)
}
