// What gets sorted.

import ./key { Key }

// The id is the caller's, and is usually the index of what to draw. Sorting an index and not the
// mesh or transform behind it keeps a call to twelve bytes, which every pass has to move.
pub data DrawCall { key: Key, id: u32 }

// The scratch space is made of u32s, and this many of them hold a call.
pub const words_per_call = 3
