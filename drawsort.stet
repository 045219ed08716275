// Puts a frame's draw calls in order, by layer and then by material.

pub module

import ./key

pub type Key = key.Key
pub type KeyError = key.KeyError

pub const max_layer = key.max_layer
pub const max_material = key.max_material
