# Reviews

## 2027-01-06, after batches were added

No bug was found.

### What was tried
All of it was done from a separate program that imports the package.
- 40,000 generated frames were compared with a model written from README.md, for order, passes and
  batches, in an optimized build. Most sizes were within nine of 1,024, 2,048, 2,500 and a few
  more, and the keys were at the edges of their bytes. The frames had many ties, repeated ids, ids
  on both sides of 2^21, sorted and reversed input, or one odd call at the start, middle or end.
  Each was a slice of a longer list, sorted by a reused sorter, and its batches were read after the
  list was cleared. All matched, and so did 1,500 of them in a JavaScript build.
- Eight patterns of keys matched at 100,000, 2^17, 2^21 and 2^21 + 1 calls. So did a frame of 17
  million calls, in 0.6 s.
- Parts from the least Int to the greatest were accepted or refused as README.md says. A caller
  can't forge a key by building it, editing it or decoding it from JSON or bytes.
- Frames within the capacity allocated nothing. A copy of a sorter can sort again without changing
  the original's batches.
- README.md's two examples print what it says. The demo and the benchmark ran in about its times.
- In a copy of the package, the prover refused a sort that skips some frames, and a planted panic.

### For the owner to decide
None of these gives a wrong answer.
- **A JavaScript build is too slow for a game.** Under node, 100,000 calls took 50 to 160 ms,
  against 1 to 3 ms natively, unless all their keys were equal. README.md mentions such a build only
  to say that its allocations aren't checked. Should it say that the package isn't meant for one?
- **A very large, regular frame can be slower than a comparison sort.** 2 million calls with
  `Key(i / 2048 % 256, i % 2048)` took 90 to 100 ms, against 50 to 65 ms for std's sort. Random keys
  in the same ranges take about 20 ms. At 100,000 calls the pattern takes just 1.4 ms.
- **A bad capacity stops the program.** `Sorter(n)` stops it at the caller's line if n is negative,
  and runs out of memory if n is 10^12. There's no failure to catch, which matters only if the
  number comes from a setting or a file.
- **Nothing proves that a frame is sorted only once.** With `sort` or `sort_and_batch` changed to
  sort a copy first, every claim was still proved. The committed code does sort just once.
