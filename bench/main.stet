// Times the package as a game would call it, on a city and on frames that are nothing like one.
//
//     stet build bench/main.stet -o tmp/bench && tmp/bench city 30
//
// That sorts 30 runs of 300 frames. It logs the times, and prints a checksum to compare builds by.
// With `batches` as a third argument, each sort finds the frame's batches too.

import drawsort { DrawCall, Key, Sorter, max_depth }
import random
import ./city { City, Sprite }

const frames_per_run = 300

table Load   | size: Int? {
  city       | none
  mixed_city | none     // The ground and the buildings share their materials.
  large_ids  | none     // The city, with ids that use all 32 bits.
  all_kinds  | none     // The city, with all three kinds and depths over the whole range.
  random     | 100_000  // Every byte of the layer and the material takes every value.
  sorted     | 100_000  // Random keys that are already in order.
  equal      | 100_000  // One key, so every byte is skipped.
  varied     | 5000     // Small keys, with almost as many materials as a frame could have.
  small      | 1000
  tiny       | 10
}

// Packs and sorts frames, and keeps track of the time that it takes.
type Renderer {
  id_step: u32,
  has_all_kinds: Bool,
  wants_batches: Bool,
  sorter: Sorter = Sorter(),
  calls: List<DrawCall> = [],
  packing: Duration = 0s,
  sorting: Duration = 0s,
  checksum: u64 = 0,
}

fn Renderer.draw(edit self, sprites: [Sprite]) {
  start = Clock.monotonic()
  if @has_all_kinds {
    pack_all_kinds(sprites, edit @calls)
  } else {
    pack(sprites, @id_step, edit @calls)
  }

  packed = Clock.monotonic()
  passes = if @wants_batches {
    @sorter.sort_and_batch(edit @calls)
  } else {
    @sorter.sort(edit @calls)
  }

  @sorting += Clock.monotonic() - packed
  @packing += packed - start

  // A sample is enough here, since the tests compare whole frames.
  for i in 0..@calls.size by 97 {
    call = @calls[i]
    parts = (call.key.depth() << 32) | (call.key.layer() << 16) | call.key.material()
    @checksum = @checksum *% 31 +% u64(parts ^ call.id) +% u64(passes)
  }
}

fn pack(sprites: [Sprite], id_step: u32, edit calls: List<DrawCall>) {
  calls.clear()
  for i, sprite in sprites {
    calls.push(DrawCall { key: Key(sprite.layer, sprite.material), id: u32(i) *% id_step })
  }
}

// A fifth of the calls are translucent, and one in twenty is an overlay.
fn pack_all_kinds(sprites: [Sprite], edit calls: List<DrawCall>) {
  calls.clear()
  var rng = random.new(sprites.size)
  for i, sprite in sprites {
    key = match rng.below(20) {
      0 => Key.overlay(sprite.layer, sprite.material)
      1..=4 => Key.translucent(sprite.layer, sprite.material, rng.below(max_depth + 1))
      else => Key.solid(sprite.layer, sprite.material, rng.below(max_depth + 1))
    }

    calls.push(DrawCall { key, id: u32(i) })
  }
}

// The loads that aren't a city sort the same frame every time.
fn fixed_frame(load: Load, city: City) -> List<Sprite>? {
  size = try load.size
  var rng = random.new(2)
  any_sprites = List.filled_by(size, _ => Sprite {
    layer: i32(rng.below(1 << 16)),
    material: i32(rng.below(1 << 16)),
  })

  match load {
    :random => any_sprites
    :sorted => any_sprites.sorted_by(sprite => (sprite.layer, sprite.material))
    :varied => any_sprites.map(sprite => Sprite {
      layer: sprite.layer % 256,
      material: sprite.material % 2048,
    })
    :equal => List.filled(size, any_sprites[0])
    else => city.view(0)[..size].list()
  }
}

type Usage {}

Usage is Shown {
  fn text(self) -> Text {
    "usage: bench {Load.all.map(load => load.name).join("|")} RUNS [batches]"
  }
}

fn main() {
  args = Env.args()
  [name, count, ..] = args else fail Usage {}
  wants_batches = args.size == 3 and "{args[2]}" == "batches"
  if args.size > 2 and not wants_batches { fail Usage {} }
  load = Load.from_name("{name}") else fail Usage {}
  runs = count.to_int() else fail Usage {}
  if runs < 1 { fail Usage {} }

  city = City(frames_per_run, mixes_materials: load is :mixed_city)
  fixed = fixed_frame(load, city)
  var renderer = Renderer {
    id_step: if load is :large_ids { 0x9e37_79b1 } else { 1 },
    has_all_kinds: load is :all_kinds,
    wants_batches,
  }

  for _ in 0..runs {
    for frame in 0..frames_per_run {
      renderer.draw(if fixed is some(sprites) { sprites[..] } else { city.view(frame) })
    }
  }

  frames = runs * frames_per_run
  Console.print("{load.name}: {renderer.calls.size} calls, checksum {renderer.checksum}")
  if wants_batches {
    Console.print("the last frame has {renderer.sorter.batch_count()} batches")
  }

  Log.line("packing takes {renderer.packing.micros() * 1000 / frames} ns a frame")
  Log.line("sorting takes {renderer.sorting.micros() * 1000 / frames} ns a frame")
}
