# Notes

## Open questions
None.

## Rules that must always hold
1. Calls come out in drawing order, whether or not their batches are asked for, and those that tie
   keep the order they arrived in. A lower layer goes down before a higher one, whatever the kind or
   depth. Within a layer:
   - Solid calls come first, by material, lowest first, and within a material nearest first.
   - Translucent calls come next, farthest first, and at one depth by material, lowest first.
   - Overlays come last, in the order they arrived, whatever their materials.
2. Every call is drawn exactly once, with its layer, kind, material, depth and id unchanged. None is
   left over from an earlier frame.
3. A layer, a material or a depth that doesn't fit its part of the key is refused, and never changes
   another part. Every value that fits is accepted, for every kind. Two keys are equal exactly when
   their layers, kinds, materials and depths all are.
4. A byte that's the same in every key costs no pass, and skipping it never changes the result. An
   overlay's material never costs a pass, and nor does asking for batches.
5. Sorting a frame that's within the sorter's capacity, or no larger than an earlier one, allocates
   nothing, whatever kinds and depths it has, and whether or not its batches are asked for.
6. Every sorted call is in exactly one batch, which has that call's kind and material, and drawing
   the batches in turn draws the calls in sorted order. No batch is empty, and no two neighbours
   share both kind and material.
7. A frame's batches can be read until the sorter's next sort, whatever happens to the list. A
   number that's out of range gives no batch.
8. In an optimized native build, any frame can be sorted, and its batches found, on a thread with
   64 KiB of stack.
9. A program that says `must not panic` can use all of the package, and be released. What README.md
   tells a caller to write can be released too, and skips no batch or call.
