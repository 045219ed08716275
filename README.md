# drawsort

A game has to put its draw calls in order in every frame, so that the ground goes down before the
buildings, smoke blends with what's behind it, and the renderer seldom changes material. A city
builder may have 100,000 calls to order, and only 17 ms for the whole frame.

drawsort is a Stet package that does that job. A native build sorts a frame of that size in about
3 ms or less, and a typical frame allocates nothing. It can also group the sorted calls into
batches, so that the renderer binds a material once and draws a run of calls in one go.

## The order of drawing

Each call has a key, which holds its layer, its kind, its material and its depth. A lower layer is
always drawn first. Within a layer, the three kinds of call go in this order:
1. **Solid** calls go by material, lowest first, and within a material nearest first.
2. **Translucent** calls go farthest first. Those at one depth go by material, lowest first.
3. **Overlays** go in the order they arrived, whatever their materials.

Calls that still tie keep the order they arrived in, so they don't flicker from frame to frame.

## Sorting and drawing a frame

Add this folder to your program with `stet add DIR city/drawsort`. If your game runs on the web, or
sorts on a thread with a small stack, read Limits below first.

This whole program sorts one frame, and prints each sprite's name where a game would draw it. Save
it as src/main.stet, and `stet run` prints lawn, park, road and bakery.

```stet
import city/drawsort { DrawCall, Key, Sorter }

data Sprite { name: Str, layer: Int, material: Int }

fn main() {
  sprites = [
    Sprite { name: "bakery", layer: 1, material: 300 },
    Sprite { name: "road", layer: 0, material: 12 },
    Sprite { name: "lawn", layer: 0, material: 3 },
    Sprite { name: "park", layer: 0, material: 3 },
  ]

  // Make these two once, and keep them for every frame.
  var sorter = Sorter(), calls = List<DrawCall>()

  // Do this in each frame.
  calls.clear()
  for i, sprite in sprites {
    id = u32.of(i) else panic("too many sprites")
    calls.push(DrawCall { key: Key(sprite.layer, sprite.material), id })
  }

  sorter.sort(edit calls)
  for call in calls {
    sprite = sprites.get(call.id) else panic("a call has no sprite")
    Console.print(sprite.name)
  }
}
```

### Drawing in batches

A batch is a run of neighbouring calls, in sorted order, that share a kind and a material, and it's
as long as it can be. A change of layer or depth alone doesn't end one. To draw by batches, replace
the sort and the loop after it, in the example above, with these:

```stet
sorter.sort_and_batch(edit calls)
for number in 0..sorter.batch_count() {
  batch = sorter.batch(number) else never
  Console.print("bind {batch.kind} material {batch.material}")  // 3, 12, 300
  run = calls.slice(batch.start, batch.start + batch.count) else panic("the list has shrunk")
  for call in run {
    sprite = sprites.get(call.id) else panic("a call has no sprite")
    Console.print("  draw {sprite.name}")
  }
}
```

Both examples can be released as they are in a program that says `must only panic explicitly`. In
one that says `must not panic`, change each `else panic(…)` to an `else fail` with your own error.

Batches are numbered from 0, in drawing order, and an empty frame has none. Reading one doesn't
change the sorter, so several command buffers can each take a range of numbers. They describe the
frame as it was sorted, and can be read until the sorter's next sort, even if the list has been
changed or cleared. They're kept in the sorter's scratch space, so they take no more memory.

## The interface

| Call | What it does |
|-|-|
| `Key.solid(layer, material, depth)` | Packs a solid call's key. |
| `Key(layer, material)` | Packs a solid call's key at depth 0. |
| `Key.translucent(layer, material, depth)` | Packs a translucent call's key. |
| `Key.overlay(layer, material)` | Packs an overlay's key, whose depth is 0. |
| `key.layer()`, `key.kind()`, `key.material()`, `key.depth()` | Read a key. A `Kind` is `:solid`, `:translucent` or `:overlay`. Two keys are equal exactly when all four parts are. |
| `DrawCall { key, id }` | Holds a call to sort. The id is any u32 of yours, and has no effect on the order. |
| `Sorter(capacity = 0)` | Makes a sorter with scratch space for that many calls. |
| `sorter.sort(edit calls)` | Sorts a list or a slice in place, and returns how many passes it made, from 0 to 8 (see How it works). |
| `sorter.sort_and_batch(edit calls)` | Sorts with the same order and passes, and finds the frame's batches too. |
| `sorter.batch_count()` | Says how many batches the last sort found. It's 0 after `sort`, and before any. |
| `sorter.batch(number)` | Gives one batch, in constant time, or none if the number is out of range. |
| `Batch { kind, material, start, count }` | Describes a batch. Its start counts from the first call of the list or slice that was sorted. |

A layer or a material is from 0 to 65,535 (`max_layer`, `max_material`). A depth is from 0 to
16,777,215 (`max_depth`), and a larger one is farther from the viewer. Anything else fails with a
`KeyError`, which names the first of layer, material and depth that doesn't fit.

A sort only allocates when a frame outgrows the scratch space, and then makes room for half as many
calls again. Kinds, depths and batches make no difference to that. The space is freed with the
sorter. A copy of a sorter has its own space and its own batches.

## Speed

These are the times to sort one frame, on one core of a shared 2 GHz Intel Xeon. Each is the median
of nine runs, taken in turns, and a single run can be off by a third or more. Packing 100,000 keys
takes the caller another 0.2 ms.

| Load | The frame | Batches | `sort` | `sort_and_batch` |
|-|-|-|-|-|
| `city` | 100,000 calls with no depths, over half on the ground, with 201 layers and 336 materials | 9,400 | 0.55 ms | 0.75 ms |
| `mixed_city` | The city, but the ground and the buildings share their materials | 13,500 | 0.58 ms | 0.88 ms |
| `large_ids` | The city, with ids that use all 32 bits | 9,400 | 0.78 ms | 1.0 ms |
| `all_kinds` | The city, 75% solid, 20% translucent and 5% overlays, with depths over the whole range | 32,000 | 3.0 ms | 3.2 ms |
| `random` | 100,000 random layers and materials | 100,000 | 1.5 ms | 1.6 ms |
| `small` | 1,000 calls of the city | 490 | 11 µs | 13 µs |
| `tiny` | 10 calls of the city | 9 | 1.1 µs | 1.3 µs |

This command times one of those loads. Add `batches` at its end to time `sort_and_batch`.

    stet build bench/main.stet -o tmp/bench && tmp/bench city 30

The sort is fastest on a frame of 2,500 to 2 million solid calls at depth 0, whose layers are below
256 and whose materials are below 2,048. One call with a depth or of another kind is enough to lose
that speed. How it works, below, has the details.

The demo pans across a made-up city, with smoke and labels, for 300 frames of about 100,000 calls.
It checks each frame against a comparison sort, and prints the times of both. It runs for about six
seconds, and the comparison sort takes about five times as long as this one.

    stet build demo/main.stet -o tmp/city && tmp/city

## Limits

### On the web

**Build a web game's sorting as Wasm.** As JavaScript, one sort of 100,000 calls takes longer than a
whole frame, which is 17 ms at 60 a second. Under node 22, `sort_and_batch` on the `city` load takes
22 ms as JavaScript and 1.5 ms as Wasm. On `all_kinds`, it takes 54 ms and 4.6 ms. No browser was
timed. This command times the Wasm, and with `--js` in place of `--wasm` it times the JavaScript.

    stet run bench/main.stet --wasm --release -- city 1 batches

Put the code that sorts in a module of your own, with an `export fn` for the game to call.
- If the game is in JavaScript, use `stet release FILE --lib wasm -o DIR`, and not `--lib js`.
- A Stet page is JavaScript unless it says otherwise, so name that module in its settings, as in
  `site.Config { wasm: ["site/src/frame"] }`.

Each call into Wasm copies its arguments, which the times above leave out. So keep the sorter and
the calls on the Wasm side between frames (`stet doc BROWSER.wasm`).

### On a small stack

The sort runs on the calling thread, and keeps its tables on the stack. In an optimized native
build, any frame can be sorted, with or without batches, on a thread that has 64 KiB. The most that
a sort was measured to take is **54,120 bytes** (53 KiB), on x86-64 Linux. The caller's own frames,
the thread's own data and any signal handler have to fit in the rest. A `--dev` build takes 66 KiB,
and doesn't fit.

### On a frame that's almost sorted

A comparison sort can be faster on a frame that's already in a few long sorted runs, since it only
has to merge them, while this sort still makes all its passes. For example, 2 million calls whose
keys are `Key(i / 2048 % 256, i % 2048)` are in four runs. They take about 75 ms here, and under 50
ms with std's sort.

## What's proved, and what's only tested

A proof covers every input, while a test covers only the ones that it tries. `stet prove` checks all
of the proofs, in about a minute.

These are proved of `Sorter.sort`, for every frame and whatever the sorter did before:
- The result is exactly that of std's stable sort by the order of drawing above.
- No call is lost, repeated or changed, and ties never swap.
- A lower layer is never drawn after a higher one. Within a layer, no translucent call is drawn
  before a solid one or after a nearer translucent one, and overlays come last, in the order they
  arrived.
- The number that it returns is the one from "Working out the number of passes", below. An
  overlay's material never changes it.
- The sorter's capacity starts as the one asked for, is at least the size of each frame that's been
  sorted, and only changes when a frame outgrows it. The counting and the passes never allocate.
- It always ends, and leaves the sorter with no batches.

These are proved of `Sorter.sort_and_batch`, and of what `batch_count` and `batch` then give:
- The order and the number of passes are the same as for `sort`, and so are the rules on capacity.
  It always ends.
- The batches lie end to end from the first call to the last, so every call is in exactly one, and
  that batch has the call's kind and material.
- Drawing the batches in turn draws each call once, in sorted order, with its own kind and material.
- No batch is empty, and no two neighbours share both kind and material.
- A number gives a batch exactly when it's at least 0 and less than the count.
- Finding the batches never allocates, and nor does reading one.

These are proved of the passes, both narrow and wide (see How it works):
- One run of the radix sort has just one opening pass, even if the frame turns out not to suit the
  narrow passes.
- No later pass is ever run on a byte that's the same in every key. After an odd number of wide
  passes, the calls are copied back from the scratch space, which doesn't count as a pass.

These are proved of keys:
- A key of any kind is made exactly when its parts are in range, and it gives all four back
  unchanged. Making one never allocates.
- A refusal names the first of layer, material and depth that doesn't fit, and its value.
- Two keys are equal exactly when all four parts are.

Nothing in the package can panic: every index, sum and conversion is proved to be in range. A few of
the hot loops' indexes are still checked at run time as well. A program that says `must not panic`
can use all of the package, and its release proves this again, in under a minute the first time.

The proofs stop short in these ways:
- They assume that memory doesn't run out, as it would with an enormous `capacity`, and that the
  thread has enough stack (see On a small stack). They also rely on std's claims.
- A negative `capacity` never reaches the package. It stops the program at the caller's line.
- They don't rule out work that's done twice. Both sort methods run the radix sort once, with one
  pass for each byte that differs, but a repeat would leave the proofs true and show only in the
  times.
- They're about the source, and say nothing of speed. They don't cover the demo or the benchmark.
- What's said of allocating is checked in this package's own build. Stet doesn't check it again in
  a program that imports the package, or at all in a JavaScript build.

These are only tested:
- The built vector instructions do what the source says. An optimized build sorts the demo's 300
  frames and 1,500 generated ones, and compares each with a comparison sort. The generated ones'
  batches are compared too.
- A frame that suits the narrow passes gets them. If its ids are below 2^21, they leave two thirds
  of the scratch space alone. For any other frame of solid calls at depth 0, the passes leave at
  least one third.
- A frame within the capacity allocates nothing at all. The proofs don't rule out an allocation in
  the few lines of `Sorter.sort` and `Sorter.sort_and_batch` themselves.
- A sort fits on a small stack. The compiler's count of the deepest chain of calls has to be within
  56 KiB, for x86-64 and arm64, and a C program sorts 1,000 generated frames on a thread with 64 KiB
  (test/small_stack.sh).
- The examples on this page can be released, and print what they say (test/readme.sh). A library and
  a page can be released with the package as Wasm (test/web.sh).
- The scratch space grows with room to spare.
- A refused key's message has the right wording.

The times on this page are only measured.

## How it works

This is a stable radix sort, which takes the keys a byte at a time, lowest byte first. One opening
pass counts the values of all eight bytes. Each later pass moves the calls into the order of one
byte, and a byte that's the same in every key is skipped. Finding the batches takes one more walk
through the sorted calls.

The *wide* passes move whole calls to the scratch space and back, and suit any frame. The *narrow*
passes carry each call in four bytes, and give the same result sooner. A frame gets those if it has
the size and the keys that Speed describes, at least 20 calls for each material that it uses, and
more than one layer and low byte of material.

### Working out the number of passes

Write each call as these eight bytes, with each number's high byte first. There's one pass for each
of the eight columns that isn't the same for every call in the frame.

| Kind | 7 | 6 | 5 | 4 | 3 | 2 | 1 | 0 |
|-|-|-|-|-|-|-|-|-|
| Solid | layer | layer | 0 | material | material | depth | depth | depth |
| Translucent | layer | layer | 1 | nearness | nearness | nearness | material | material |
| Overlay | layer | layer | 2 | 0 | 0 | 0 | 0 | 0 |

So solid calls that share a depth take at most four passes, and one layer's overlays take none.
Keeping all layers below 256 saves a pass. In a frame that's all solid or all translucent, so does
keeping materials below 256, or depths below 65,536. A frame that mixes those two kinds usually
takes seven passes or eight.

### Layout and sizes

A key is 8 bytes, a call is 12, and the scratch space is 12 for each call. A key's raw bits are two
u32s, `key.base` and `key.extra`. Comparing those doesn't give the order of drawing. Below,
*nearness* is 16,777,215 minus the depth.

| Kind | `base`, bits 31 to 16 | 15 to 0 | `extra`, bits 31 to 24 | 23 to 0 |
|-|-|-|-|-|
| Solid | layer | material | 0 | depth |
| Translucent | layer | nearness's top two bytes | 1 | nearness's low byte, then material |
| Overlay | layer | 0 | 2 | material |

### Finding your way in the code

| File | What it has |
|-|-|
| drawsort.stet | The public interface, and the claims that a caller relies on |
| key.stet, call.stet, places.stet | Keys, calls, and what each of a key's bytes holds |
| radix.stet | The choice between the narrow and wide passes |
| histogram.stet, wide.stet | The counts of each byte, and the wide passes |
| narrow.stet, narrow/, rows.stet | The narrow passes, and their vector code |
| batch.stet | Finding and storing the batches |
| model.stet, proofs/ | What the passes should do, and the lemmas, none of which runs |
| plain.tests | The plain, slow version that the tests compare with |

model.stet says what a pass should do, and proofs/stability.stet shows that eight such passes make a
stable sort. Each real pass claims to give what the model's does, and a constant byte's pass is
shown to change nothing. A `spec fn`, or a `ProofOnly` parameter or field, only serves a proof, and
isn't in the built program. Where a `spec fn` looks like code that runs, the two are kept apart on
purpose, so that one slip can't change both.

A program that imports the package proves some of the claims again when it's released, since they're
what rules out a panic. test/importer.sh tries that, with and without `must not panic`. The top of
model.stet has a rule that it depends on.
