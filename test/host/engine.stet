// What a game would build for a host in another language to call, as host.c and ../web.sh do.

import drawsort { Batch, DrawCall, Key, Kind, Sorter }

pub type Frame { sorter: Sorter, calls: List<DrawCall> }

export fn Frame.new() -> Frame { Frame { sorter: Sorter(), calls: [] } }

export fn Frame.add(edit self, kind: Kind, layer: Int, material: Int, depth: Int, id: u32) {
  key = key_of(kind, layer, material, depth) catch e { panic("{e}") }
  @calls.push(DrawCall { key, id })
}

export fn Frame.sort(edit self) -> Int { @sorter.sort(edit @calls) }

export fn Frame.sort_and_batch(edit self) -> Int { @sorter.sort_and_batch(edit @calls) }

export fn Frame.id_at(self, position: Int) -> u32 { @calls[position].id }

export fn Frame.batch_count(self) -> Int { @sorter.batch_count() }

export fn Frame.batch(self, number: Int) -> Batch? { @sorter.batch(number) }

fn key_of(kind: Kind, layer: Int, material: Int, depth: Int) -> Key {
  match kind {
    :solid => Key.solid(layer, material, depth)
    :translucent => Key.translucent(layer, material, depth)
    :overlay => Key.overlay(layer, material)
  }
}
