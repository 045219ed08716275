// Tests the public interface, in four groups: order, passes, batches and allocation.

import random
import sim
import tasks
import ./plain { Depth, Sprite, batches_for, calls_for, key_for, sorted_calls_for, varying_bytes }

// A frame is written as sprites, and `calls_for` makes those into calls with ids from 0.
fn solid(layer: u16, material: u16, depth: Depth = 0) -> Sprite {
  Sprite { layer, material, depth }
}

fn translucent(layer: u16, material: u16, depth: Depth) -> Sprite {
  Sprite { layer, material, depth, kind: :translucent }
}

fn overlay(layer: u16, material: u16) -> Sprite { Sprite { layer, material, kind: :overlay } }

fn random_sprites(count: Size) -> List<Sprite> {
  var rng = random.new(count)
  List.filled_by(count, _ => solid(u16(rng.below(5)), u16(rng.below(700))))
}

fn ids_of(calls: [DrawCall]) -> List<u32> { calls.map(call => call.id) }

data Sorted { ids: List<u32>, passes: Int }

// Also checks that each id still has its own key.
fn sort_sprites(sprites: [Sprite]) -> Sorted {
  var sorter = Sorter(), calls = calls_for(sprites)
  passes = sorter.sort(edit calls)
  expect calls.all(call => call.key == key_for(sprites[call.id]))
  Sorted { ids: ids_of(calls), passes }
}

fn Sorter.all_batches(self) -> List<Batch> {
  List.filled_by(@batch_count(), number => @batch(number) else panic("no batch {number}"))
}

fn batch_of(kind: Kind, material: Int, start: Int, count: Int) -> Batch {
  Batch { kind, material, start, count }
}

// ---- Order

test "solid calls go by material, and then nearest first" {
  near = solid(1, 7, 20)
  sprites = [solid(1, 7, 500), solid(1, 3, 900), near, solid(1, 7), near]
  expect sort_sprites(sprites).ids == [1, 3, 2, 4, 0]
}

test "translucent calls go farthest first, and then by material" {
  parts = [(5, 255), (9, 65_536), (1, 256), (4, 65_536), (9, 65_536), (0, 0)]
  sprites = parts.map(((material, depth)) => translucent(2, u16(material), depth))
  expect sort_sprites(sprites).ids == [3, 1, 4, 2, 0, 5]
}

test "overlays go in the order they arrived, and their materials cost no pass" {
  sprites = [overlay(9, 40), overlay(9, 7), overlay(9, 65_535), overlay(9, 7)]
  expect sort_sprites(sprites) == Sorted { ids: [0, 1, 2, 3], passes: 0 }

  keys = sprites.map(key_for)
  expect keys.map(made => made.material()) == [40, 7, 65_535, 7]
  expect keys.all(made => made.depth() == 0)
  expect keys[1] == keys[3] and keys[0] != keys[1]
}

test "the layer comes first, and then the kind" {
  sprites = [
    overlay(0, 8),
    translucent(1, 0, 16_777_215),
    solid(1, 65_535, 16_777_215),
    translucent(0, 65_535, 0),
    overlay(0, 2),
    solid(0, 6, 3),
    overlay(65_535, 0),
    solid(1, 0, 0),
  ]

  expect sort_sprites(sprites).ids == [5, 3, 0, 4, 7, 2, 1, 6]

  keys = sprites.map(key_for)
  expect keys.map(made => made.layer()) == [0, 1, 1, 0, 0, 0, 65_535, 1]
  expect keys.map(made => made.material()) == [8, 0, 65_535, 65_535, 2, 6, 0, 0]
  expect keys.map(made => made.depth()) == [0, 16_777_215, 16_777_215, 0, 0, 3, 0, 0]
  expect keys.map(made => made.kind())
    == [:overlay, :translucent, :solid, :translucent, :overlay, :solid, :overlay, :solid]
}

test "one frame leaves nothing behind in the next" (capacity: u8, frames: List<List<Sprite>>) {
  var sorter = Sorter(capacity)
  for sprites in frames {
    var calls = calls_for(sprites)
    expect sorter.sort(edit calls) == varying_bytes(sprites)
    expect calls == sorted_calls_for(sprites)
  }
}

test "part of a list can be sorted, and the rest is left alone" {
  var sorter = Sorter()
  var calls = calls_for([4, 3, 2, 1].map(layer => solid(u16(layer), 0)))
  sorter.sort(edit calls[1..3])
  expect ids_of(calls) == [0, 2, 1, 3]
}

// A count that was kept in 16 bits would go wrong here.
test "a frame of 100,000 calls, most of them in one bucket, matches the plain sort" {
  var sprites = random_sprites(100_000)
  for i, edit sprite in sprites {
    if i % 10 != 0 { sprite.layer = 2 }
  }

  var sorter = Sorter(), calls = calls_for(sprites)
  expect sorter.sort(edit calls) == 3
  expect calls == sorted_calls_for(sprites)
}

// ---- Passes

test "a depth that every solid call shares costs no pass" {
  sprites = [solid(1, 300, 70_000), solid(0, 12, 70_000), solid(0, 3, 70_000), solid(0, 3, 70_000)]
  expect sort_sprites(sprites) == Sorted { ids: [2, 3, 1, 0], passes: 3 }
}

test "two translucent depths cost a second pass only if they're on either side of a byte's edge" {
  (depth, passes) = each((255, 2), (254, 1))
  var sorter = Sorter()
  var calls = calls_for([translucent(2, 5, depth), translucent(2, 5, depth + 1)])
  expect sorter.sort_and_batch(edit calls) == passes
  expect ids_of(calls) == [1, 0]
  expect sorter.all_batches() == [batch_of(:translucent, 5, 0, 2)]
}

test "the farthest translucent call differs from the nearest solid one in just the kind's byte" {
  (depth, passes) = each((16_777_215, 1), (0, 4))
  var sorter = Sorter(), calls = calls_for([translucent(0, 0, depth), solid(0, 0, 0)])
  expect sorter.sort_and_batch(edit calls) == passes
  expect ids_of(calls) == [1, 0]
  expect sorter.all_batches() == [batch_of(:solid, 0, 0, 1), batch_of(:translucent, 0, 1, 1)]
}

test "a large frame that's sorted again takes the same passes, and stays as it was" {
  sprites = List.filled_by(2500, i => solid(u16(i % 200), u16(i % 100)))
  var sorter = Sorter(), calls = calls_for(sprites)
  for _ in 0..2 {
    expect sorter.sort_and_batch(edit calls) == 2
    expect calls == sorted_calls_for(sprites)
    expect sorter.batch_count() == 200
    expect sorter.batch(0) == batch_of(:solid, 0, 0, 13)
    expect sorter.batch(199) == batch_of(:solid, 99, 2488, 12)
  }
}

// ---- Batches

test "batches are numbered in drawing order, and a number that's out of range gives none" {
  var sorter = Sorter()
  var calls = calls_for([solid(1, 300), solid(0, 12), solid(0, 3, 900), solid(0, 3, 20)])
  expect sorter.sort_and_batch(edit calls) == 5
  expect ids_of(calls) == [3, 2, 1, 0]
  expect sorter.all_batches()
    == [batch_of(:solid, 3, 0, 2), batch_of(:solid, 12, 2, 1), batch_of(:solid, 300, 3, 1)]
  for number in [-1, 3, Int.min_value(), Int.max_value()] { expect sorter.batch(number) is none }
}

test "a batch goes on across layers and depths, and outlasts the list until the next sort" {
  var sorter = Sorter()
  var calls = calls_for([solid(2, 7), solid(0, 7), solid(1, 7, 5), solid(0, 4), solid(3, 4)])
  sorter.sort_and_batch(edit calls)
  expected = [batch_of(:solid, 4, 0, 1), batch_of(:solid, 7, 1, 3), batch_of(:solid, 4, 4, 1)]
  expect ids_of(calls) == [3, 1, 2, 0, 4]
  expect sorter.all_batches() == expected

  calls.clear()
  expect sorter.all_batches() == expected

  if each(true, false) { sorter.sort_and_batch(edit calls) } else { sorter.sort(edit calls) }
  expect sorter.batch_count() == 0 and sorter.batch(0) is none
}

test "translucent calls of one material are split by another that's between them" {
  parts = [(5, 10), (9, 20), (5, 30), (5, 65_536)]
  var sorter = Sorter()
  var calls = calls_for(parts.map(((material, depth)) => translucent(2, u16(material), depth)))
  sorter.sort_and_batch(edit calls)
  expect ids_of(calls) == [3, 2, 1, 0]
  expect sorter.all_batches() == [
    batch_of(:translucent, 5, 0, 2),
    batch_of(:translucent, 9, 2, 1),
    batch_of(:translucent, 5, 3, 1),
  ]
}

test "a change of kind ends a batch, and so does a change of an overlay's material" {
  var sorter = Sorter()
  var calls = calls_for([
    overlay(0, 65_535),
    translucent(0, 65_535, 16_777_215),
    solid(0, 65_535, 0),
    overlay(0, 255),
    overlay(0, 255),
    overlay(0, 65_535),
  ])

  sorter.sort_and_batch(edit calls)
  expect ids_of(calls) == [2, 1, 0, 3, 4, 5]
  expect sorter.all_batches() == [
    batch_of(:solid, 65_535, 0, 1),
    batch_of(:translucent, 65_535, 1, 1),
    batch_of(:overlay, 65_535, 2, 1),
    batch_of(:overlay, 255, 3, 2),
    batch_of(:overlay, 65_535, 5, 1),
  ]
}

test "the batches of part of a list count from that part's first call" {
  var sorter = Sorter(), calls = calls_for([2, 8, 2, 8, 8].map(material => solid(0, u16(material))))
  sorter.sort_and_batch(edit calls[1..4])
  expect ids_of(calls) == [0, 2, 1, 3, 4]
  expect sorter.all_batches() == [batch_of(:solid, 2, 0, 1), batch_of(:solid, 8, 1, 2)]
}

test "a batch's start and count can be over 65,535" {
  var sorter = Sorter(), calls = calls_for(List.filled(70_000, solid(0, 1)) + [solid(0, 2)])
  sorter.sort_and_batch(edit calls)
  expect sorter.all_batches() == [batch_of(:solid, 1, 0, 70_000), batch_of(:solid, 2, 70_000, 1)]
}

test "a sorter has just its last frame's batches, and only if they were asked for" (
  capacity: u8,
  frames: List<(List<Sprite>, Bool)>,
) {
  materials = each(2, 65_536)  // With few materials, batches are long and cross layers.
  var sorter = Sorter(capacity)
  expect sorter.batch_count() == 0 and sorter.batch(0) is none
  for (drawn, wants_batches) in frames {
    sprites = drawn.map(sprite => Sprite { ..sprite, material: u16(sprite.material % materials) })
    var calls = calls_for(sprites)
    passes = if wants_batches { sorter.sort_and_batch(edit calls) } else { sorter.sort(edit calls) }
    expect passes == varying_bytes(sprites)
    expect calls == sorted_calls_for(sprites)
    expect sorter.all_batches() == if wants_batches { batches_for(sprites) } else { [] }
    expect sorter.batch(sorter.batch_count()) is none
  }
}

test "several tasks can read the batches at once" {
  sprites = random_sprites(20)
  var sorter = Sorter(), calls = calls_for(sprites)
  sorter.sort_and_batch(edit calls)
  numbers = List.filled_by(sorter.batch_count(), number => number)
  found = tasks.map(numbers, number => sorter.batch(number))
  expect found.filter_map(it => it) == batches_for(sprites)
}

test "a copy of a sorter has the same batches, and can sort without changing the original's" {
  var sorter = Sorter(), calls = calls_for([solid(0, 5), solid(0, 2)])
  sorter.sort_and_batch(edit calls)
  var other = copy sorter
  expected = [batch_of(:solid, 2, 0, 1), batch_of(:solid, 5, 1, 1)]
  expect sorter.all_batches() == expected and other.all_batches() == expected

  calls = calls_for([overlay(0, 9)])
  other.sort_and_batch(edit calls)
  expect other.all_batches() == [batch_of(:overlay, 9, 0, 1)]
  expect sorter.all_batches() == expected
}

test "a large part of a list can be sorted and batched, with ids that use all 32 bits" {
  sprites = List.filled_by(2502, i => solid(u16(i % 200), u16(i % 100)))
  var sorter = Sorter(), calls = calls_for(sprites)
  for edit call in calls { call.id += 4_000_000_000 }
  expect sorter.sort_and_batch(edit calls[1..2501]) == 2
  expect ids_of(calls.first_items(2)) == [4_000_000_000, 4_000_000_200]
  expect ids_of(calls.last_items(2)) == [4_000_002_399, 4_000_002_501]
  expect sorter.batch_count() == 200
  expect sorter.batch(0) == batch_of(:solid, 0, 0, 12)
  expect sorter.batch(199) == batch_of(:solid, 99, 2488, 12)
}

// ---- Allocation

fn Sorter.bytes_allocated_to_sort(edit self, count: Size) -> Int {
  var calls = calls_for(random_sprites(count))
  sim.bytes_allocated(() => { @sort(edit calls) })
}

test "a frame that's no larger than an earlier one allocates nothing" {
  var sorter = Sorter()
  expect sorter.bytes_allocated_to_sort(1000) > 0
  for count in [1000, 10, 0, 999, 1000] { expect sorter.bytes_allocated_to_sort(count) == 0 }
}

test "a frame that's up to half again as large as the first allocates nothing" {
  var sorter = Sorter()
  expect sorter.bytes_allocated_to_sort(1000) > 0
  for count in [1001, 1500] { expect sorter.bytes_allocated_to_sort(count) == 0 }
}

test "a frame within the capacity allocates nothing, even the first" {
  var sorter = Sorter(capacity: 1000)
  for count in [1, 500, 1000] { expect sorter.bytes_allocated_to_sort(count) == 0 }
}

test "a city that grows a little in every frame seldom allocates" {
  var sorter = Sorter(), allocating_frames = 0
  for count in 500..800 {
    if sorter.bytes_allocated_to_sort(count) > 0 { allocating_frames += 1 }
  }

  expect allocating_frames <= 2
}

test "a frame for the narrow or wide passes allocates nothing after a larger one for the others" {
  (first, later) = each((20_001, 20_000), (20_000, 100))
  var sorter = Sorter(), calls = calls_for(random_sprites(first))
  if later > 100 { calls[0].key = Key(max_layer, max_material) }  // This rules out narrow passes.
  sorter.sort(edit calls)
  expect sorter.bytes_allocated_to_sort(later) == 0
}

test "the first frame to have depths and other kinds allocates nothing" {
  var sorter = Sorter(), rng = random.new(7), sprites = random_sprites(100_000)
  expect sorter.bytes_allocated_to_sort(100_000) > 0
  for edit sprite in sprites {
    sprite.kind = Kind.all[rng.below(3)]
    sprite.depth = rng.below(max_depth + 1)
  }

  var calls = calls_for(sprites)
  expect sim.bytes_allocated(() => { sorter.sort(edit calls) }) == 0
  expect calls == sorted_calls_for(sprites)
}

test "the first frame to ask for batches allocates nothing, even with a batch for each call" {
  var sorter = Sorter(capacity: each(0, 3000))
  if sorter.scratch.is_empty() { expect sorter.bytes_allocated_to_sort(3000) > 0 }

  sprites = List.filled_by(3000, i => overlay(0, u16(i % 2)))
  var calls = calls_for(sprites)
  expect sim.bytes_allocated(() => { sorter.sort_and_batch(edit calls) }) == 0
  expect sorter.batch_count() == 3000
  expect sorter.all_batches() == batches_for(sprites)
}

test "part of any list is sorted alone, and within the capacity allocates nothing" (
  sprites: List<Sprite>,
) {
  first = DrawCall { key: Key.overlay(max_layer, 1), id: 7 }
  last = DrawCall { key: Key(0, 0), id: 8 }
  var sorter = Sorter(sprites.size), calls = [first] + calls_for(sprites) + [last]
  expect sim.bytes_allocated(() => { sorter.sort(edit calls[1..1 + sprites.size]) }) == 0
  expect calls == [first] + sorted_calls_for(sprites) + [last]
}

test "no frame allocates unless it's the largest so far" (counts: List<u8>) {
  var sorter = Sorter(), largest = 0
  for count in counts {
    allocated = sorter.bytes_allocated_to_sort(count)
    expect allocated == 0 or count > largest
    largest = max(largest, Int(count))
  }
}

test "a very large frame allocates nothing the second time, and nor does a small one after it" {
  var sorter = Sorter()
  var calls = List.filled(each(200_000, (1 << 21) + 1), DrawCall { key: Key(0, 0), id: 0 })
  calls[0].key = Key(1, 1)
  expect sim.bytes_allocated(() => { sorter.sort(edit calls) }) > 0
  expect sim.bytes_allocated(() => { sorter.sort(edit calls) }) == 0
  expect sorter.bytes_allocated_to_sort(10) == 0
}
