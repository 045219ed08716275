# drawsort

A Stet package that puts a frame's draw calls in order: by layer, then by material, and then in the
order they arrived. It's a stable radix sort that counts all of a key's bytes in one opening pass,
skips any byte that's the same in every key, and reuses its scratch space from frame to frame.

## Using it

Add this folder to your program with `stet add DIR city/drawsort`.

```stet
import city/drawsort { DrawCall, Key, Sorter }

data Sprite { name: Str, layer: Int, material: Int }

fn main() {
  sprites = [
    Sprite { name: "bakery", layer: 1, material: 300 },
    Sprite { name: "road", layer: 0, material: 12 },
    Sprite { name: "lawn", layer: 0, material: 3 },
    Sprite { name: "park", layer: 0, material: 3 },
  ]

  // Make these two once, and keep them for every frame.
  var sorter = Sorter(), calls = List<DrawCall>()

  // Do this in each frame.
  calls.clear()
  for i, sprite in sprites {
    calls.push(DrawCall { key: Key(sprite.layer, sprite.material), id: u32(i) })
  }

  sorter.sort(edit calls)
  for call in calls { Console.print(sprites[call.id].name) }  // lawn, park, road, bakery
}
```

| Call | What it does |
|-|-|
| `Key(layer, material)` | Packs a key. It fails with a `KeyError` unless both are from 0 to 65,535 (`max_layer`, `max_material`). |
| `key.layer()`, `key.material()`, `key.bits` | Read a key. `bits` is a u32 with the layer in its high half. |
| `DrawCall { key, id }` | What's sorted. The id is any u32 of yours, and has no effect on the order. |
| `Sorter(capacity = 0)` | Makes a sorter with scratch space for that many calls, at 8 bytes each. |
| `sorter.sort(edit calls)` | Sorts a list or a slice in place, and returns how many passes it made, from 0 to 4. |

`sort` only allocates when a frame outgrows the scratch space, and then makes room for half as many
calls again. The space is freed with the sorter. Keeping all layers below 256 saves a pass, and so
does keeping all materials below 256.

## Speed

The sort runs on the calling thread, and its tables take some tens of kilobytes of stack.

It's fastest on a frame of 2,500 to 2 million calls whose layers are below 256 and whose materials
are below 2,048. There each call is carried through the passes in four bytes (narrow.stet), and if
the ids are below 2^21 too, only half of the scratch space is touched. Such a frame needs at least
20 calls for each material that it uses, and more than one layer and low byte of material. Any other
frame is moved as whole calls (wide.stet), with the same result.

    stet build bench/main.stet -o tmp/bench && tmp/bench city 30

These are the times to sort a frame on one core of an Intel Xeon (Emerald Rapids). Packing 100,000
keys takes the caller another 0.1 ms.

| Load | The frame | Time |
|-|-|-|
| `city` | 100,000 calls, over half on the ground, with 201 layers and 336 materials | 0.31 ms |
| `mixed_city` | The same, but the ground and the buildings share their materials | 0.35 ms |
| `large_ids` | The city, with ids that use all 32 bits | 0.42 ms |
| `random` | 100,000 random keys, which need all four passes | 0.75 ms |
| `small` | 1,000 calls of the city | 7 µs |
| `tiny` | 10 calls of the city | 0.8 µs |

## The demo

    stet build demo/main.stet -o tmp/city && tmp/city

It pans across a made-up city for 300 frames of about 100,000 calls, and checks each against a
comparison sort. On the same machine, a frame sorts in about 0.27 ms, against 2.2 ms for the
comparison sort, and the whole demo takes about a second.

## What's proved, and what isn't

Proved of `Sorter.sort`, for every frame and whatever the sorter did before (drawsort.stet):
- The result is exactly that of std's stable sort by layer and then material. So the calls are in
  drawing order, none is lost, repeated or changed, and ties keep the order they arrived in. Each of
  those three is also claimed by itself.
- It returns the number of bytes that differ between keys.
- The sorter's capacity starts as the one asked for, is at least the size of each frame that's been
  sorted, and only changes when a frame outgrows it. The counting and the passes never allocate.
- It always ends.

Proved of the passes (radix.stet, wide.stet and narrow.stet):
- The opening pass is never repeated, even if a frame turns out not to suit the narrow passes.
- No later pass is ever run on a byte that's the same in every key. After an odd number of wide
  passes, the calls are copied back from the scratch space, which doesn't count as a pass.

Proved of keys (key.stet):
- A key is made exactly when its layer and material are both from 0 to 65,535, and it gives both
  back unchanged. Making one never allocates.
- A refusal names the part that doesn't fit, and its value. If neither fits, it names the layer.
- Comparing two keys' bits is the same as comparing their layers and then their materials.

Nothing in the package can panic: every index, sum and conversion is proved to be in range. A few of
the hot loops' indexes are still checked at run time as well.

Where the proofs stop:
- They assume that memory doesn't run out, as it would with an enormous `capacity`. They also rely
  on std's claims.
- They're about the source, and say nothing of speed. They don't cover the demo or the benchmark.
- What's said of allocating doesn't cover a JavaScript build, where Stet doesn't check it.

Only tested:
- That the built vector instructions do what the source says. An optimized build sorts the demo's
  300 frames and 1,000 generated ones, and compares each with a comparison sort.
- That a frame that suits the narrow passes gets them, and leaves half of the scratch space alone.
- That a frame within the capacity allocates nothing at all. The proofs don't rule out an allocation
  in the few lines of `Sorter.sort` itself.
- That the scratch space grows with room to spare.
- The wording of a refused key's message.

The times above are only measured.

### How the proof goes

model.stet says what a pass should do, and proofs/stability.stet shows that four such passes make a
stable sort. Each real pass claims to give what the model's does, and a constant byte's pass is
shown to change nothing. The other files in proofs/ have the lemmas for that. A `ProofOnly`
parameter or field only serves a proof, and isn't in the built program.

`stet prove` checks it all, in under a minute. A program that imports the package proves some of the
claims again when it's released, since they're what rules out a panic. test/importer.sh tries that.
