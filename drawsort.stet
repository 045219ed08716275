// Puts a frame's draw calls in order, by layer, then by kind, and then as each kind needs.
//
//     var sorter = Sorter()  // Keep this from one frame to the next.
//     var calls = [DrawCall { key: Key(1, 40), id: 0 }, DrawCall { key: Key(0, 7), id: 1 }]
//     sorter.sort(edit calls)

pub module

must not panic

part proofs/rules

import ./batch
import ./call { words_per_call }
import ./key { drawing_order }
import ./model
import ./radix

pub type Key = key.Key
pub type Kind = key.Kind
pub type KeyError = key.KeyError
pub type DrawCall = call.DrawCall
pub type Batch = batch.Batch

pub const max_layer = key.max_layer
pub const max_material = key.max_material
pub const max_depth = key.max_depth

// Holds the scratch space that sorting needs, which grows to fit the largest frame so far. Between
// sorts, that space holds the last frame's batches, if they were asked for.
pub type Sorter { scratch: List<u32>, stored_batches: Size = 0 }
  claim batch.can_load(@scratch, @stored_batches)

  // Room that one frame needed is still there for every later frame.
  claim every method { @capacity() >= (old self).capacity() }

// The most calls that a frame can have and still be sorted without allocating.
pub spec fn Sorter.capacity(self) -> Int { @scratch.size / words_per_call }

// Frames of up to `capacity` calls are sorted without allocating, even the first. It isn't a limit.
pub fn Sorter.new(capacity: Size = 0) -> Sorter {
  claim result.capacity() == capacity
  claim result.batch_count() == 0

  Sorter { scratch: new_scratch(capacity) }
}

// Sorts the calls by layer. Within a layer, solid calls go by material and then nearest first,
// translucent ones follow, farthest first and then by material, and overlays come last. Those that
// tie stay in the order they were in. Returns how many of the key's eight bytes got a pass, for a
// profiler to show. It leaves the sorter with no batches.
pub fn Sorter.sort(edit self, edit calls: [DrawCall]) -> ignorable Int {
  claim calls == (old calls).sorted_by(call => drawing_order(call.key))

  // These say what would go wrong on the screen, without relying on another sort. Nothing is drawn
  // over what belongs above it, nothing is lost or drawn twice, and ties never swap and flicker.
  claim every later in 0..calls.size {
    every earlier in 0..later { may_go_before(calls[earlier].key, calls[later].key) }
  }

  claim is_permutation(calls, old calls)
  claim every shared: Key {
    calls.filter(call => call.key == shared) == (old calls).filter(call => call.key == shared)
  } by {
    equal_keys_keep_their_order(old calls, shared)
  }

  claim every layer: Int { overlays_on(calls, layer) == overlays_on(old calls, layer) } by {
    overlays_keep_their_order(old calls, layer)
  }

  claim result == differing_bytes(old calls, 8)
  claim @batch_count() == 0

  // `radix.sort` claims that it never allocates. No claim here can say that of just the frames that
  // fit, so only the tests would notice a line below that allocated without `new_scratch`.
  claim @capacity() >= calls.size
  claim if calls.size <= (old self).capacity() { @capacity() == (old self).capacity() }
  claim if calls.size <= (old self).capacity() { new_scratch never called }
  claim terminates

  proof {
    model.eight_passes_are_a_stable_sort(calls)
    model.bits_sort_as_parts_do(calls)
    nothing_is_drawn_too_early(calls)
    places_are_bytes_of_parts(calls, 8)
  }

  @stored_batches = 0
  words = words_per_call * calls.size

  // Frames vary in size, so without room to spare the next one would often allocate again.
  if words > @scratch.size { @scratch = new_scratch(calls.size + calls.size / 2) }
  radix.sort(edit calls, edit @scratch[..words])
}

// Sorts the calls just as `sort` does, and finds their batches too. Those can be read until the
// next sort, whatever happens to the calls.
pub fn Sorter.sort_and_batch(edit self, edit calls: [DrawCall]) -> ignorable Int {
  claim calls == (old calls).sorted_by(call => drawing_order(call.key))
  claim result == differing_bytes(old calls, 8)

  claim every each in @batches() { is_run_of(each, calls) }
  claim lie_end_to_end(@batches(), calls.size)
  claim neighbours_differ(@batches())

  // A renderer that goes by the batches alone draws each call once, in order, and with its own kind
  // and material bound.
  claim drawn_by(@batches(), calls)
    == calls.map(call => (call.key.kind(), call.key.material(), call))

  claim @capacity() >= calls.size
  claim if calls.size <= (old self).capacity() { @capacity() == (old self).capacity() }
  claim if calls.size <= (old self).capacity() { new_scratch never called }
  claim terminates

  passes = @sort(edit calls)
  @stored_batches = batch.find_all(calls, edit @scratch)
  proof batches_draw_their_calls(@batches(), calls, calls.size)
  passes
}

// How many batches the last sort found. It's 0 unless that was `sort_and_batch`.
pub fn Sorter.batch_count(self) -> Int {
  claim result == @batches().size

  @stored_batches
}

// Batches are numbered from 0, in drawing order. Returns none if the number is out of range.
pub fn Sorter.batch(self, number: Int) -> Batch? {
  claim result == @batches().get(number)
  claim never allocates

  if not (0 <= number < @stored_batches) { return none }
  batch.load(@scratch, number)
}

fn new_scratch(calls: Size) -> List<u32> { List.filled(words_per_call * calls, 0) }

// All the batches that `batch` gives, in order.
pub spec fn Sorter.batches(self) -> [Batch] {
  range_list(0, @stored_batches).map(number => batch.load(@scratch, number))
}

// The batch has some of these calls, and they all have its kind and material.
pub spec fn is_run_of(run: Batch, calls: [DrawCall]) -> Bool {
  0 <= run.start < run.start + run.count <= calls.size
    and every i in run.start..run.start + run.count {
      calls[i].key.kind() == run.kind and calls[i].key.material() == run.material
    }
}

// The batches go from 0 to the size, with no gap or overlap.
pub spec fn lie_end_to_end(batches: [Batch], size: Int) -> Bool {
  final = batches.last() else return size == 0
  batches[0].start == 0 and final.start + final.count == size and every i in 1..batches.size {
    batches[i].start == batches[i - 1].start + batches[i - 1].count
  }
}

pub spec fn neighbours_differ(batches: [Batch]) -> Bool {
  every i in 1..batches.size {
    batches[i].kind != batches[i - 1].kind or batches[i].material != batches[i - 1].material
  }
}

// The calls that are drawn by taking the batches in turn, each with what's bound at the time.
pub spec fn drawn_by(batches: [Batch], calls: [DrawCall]) -> [(Kind, Int, DrawCall)] {
  final = batches.last() else return []
  run = calls.slice(final.start, final.start + final.count) else return []
  drawn_by(batches[..batches.size - 1], calls) + run.map(call => (final.kind, final.material, call))
}

pub spec fn may_go_before(a: Key, b: Key) -> Bool {
  opaque

  if a.layer() != b.layer() { return a.layer() < b.layer() }
  match (a.kind(), b.kind()) {
    (:solid, :solid) => (a.material(), a.depth()) <= (b.material(), b.depth())
    (:translucent, :translucent) => (b.depth(), a.material()) <= (a.depth(), b.material())
    (:solid, _) | (_, :overlay) => true
    else => false
  }
}

pub spec fn overlays_on(calls: [DrawCall], layer: Int) -> [DrawCall] {
  calls.filter(call => call.key.kind() == :overlay and call.key.layer() == layer)
}

// No claim here needs this, but it's a public name, which a caller's claims may use.
pub spec fn are_solid_at_one_depth(calls: [DrawCall]) -> Bool {
  every call in calls {
    call.key.kind() == :solid and call.key.depth() == calls[0].key.depth()
  }
}

// How many of the lowest bytes differ between keys. It's the README's way to count the passes.
pub spec fn differing_bytes(calls: [DrawCall], bytes: Int) -> Int {
  decreases bytes

  if bytes <= 0 { return 0 }
  differing_bytes(calls, bytes - 1) + Int(keys_differ(calls, each => sort_byte(each, bytes - 1)))
}

pub spec fn sort_byte(each: Key, place: Int) -> Int {
  opaque

  match place {
    7 => each.layer() / 256
    6 => each.layer() % 256
    5 => Int(each.kind())
    4 => order_in_kind(each) / (1 << 32)
    3 => order_in_kind(each) / (1 << 24) % 256
    2 => order_in_kind(each) / (1 << 16) % 256
    1 => order_in_kind(each) / (1 << 8) % 256
    else => order_in_kind(each) % 256
  }
}

pub spec fn order_in_kind(each: Key) -> Int {
  opaque

  match each.kind() {
    :solid => each.material() * 16_777_216 + each.depth()
    :translucent => (16_777_215 - each.depth()) * 65_536 + each.material()
    :overlay => 0
  }
}

pub spec fn keys_differ(calls: [DrawCall], byte: fn(Key) -> Int) -> Bool {
  any a in calls {
    any b in calls { byte(a.key) != byte(b.key) }
  }
}
