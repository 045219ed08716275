# Reviews

The owner has settled every question below. README.md says what holds today.

## 2027-01-06, after batches were added

No bug was found.

### What was tried
All of it was done from a separate program that imports the package.
- 40,000 generated frames were compared with a model written from README.md, for order, passes and
  batches, in an optimized build. Most sizes were within nine of 1,024, 2,048, 2,500 and a few
  more, and the keys were at the edges of their bytes. The frames had many ties, repeated ids, ids
  on both sides of 2^21, sorted and reversed input, or one odd call at the start, middle or end.
  Each was a slice of a longer list, sorted by a reused sorter, and its batches were read after the
  list was cleared. All matched, and so did 1,500 of them in a JavaScript build.
- Eight patterns of keys matched at 100,000, 2^17, 2^21 and 2^21 + 1 calls. So did a frame of 17
  million calls, in 0.6 s.
- Parts from the least Int to the greatest were accepted or refused as README.md says. A caller
  can't forge a key by building it, editing it or decoding it from JSON or bytes.
- Frames within the capacity allocated nothing. A copy of a sorter can sort again without changing
  the original's batches.
- README.md's two examples print what it says. The demo and the benchmark ran in about its times.
- In a copy of the package, the prover refused a sort that skips some frames, and a planted panic.

### For the owner to decide
None of these gives a wrong answer.
- **A JavaScript build is too slow for a game.** Under node, 100,000 calls took 50 to 160 ms,
  against 1 to 3 ms natively, unless all their keys were equal. README.md mentions such a build only
  to say that its allocations aren't checked. Should it say that the package isn't meant for one?
- **A very large, regular frame can be slower than a comparison sort.** 2 million calls with
  `Key(i / 2048 % 256, i % 2048)` took 90 to 100 ms, against 50 to 65 ms for std's sort. Random keys
  in the same ranges take about 20 ms. At 100,000 calls the pattern takes just 1.4 ms.
- **A bad capacity stops the program.** `Sorter(n)` stops it at the caller's line if n is negative,
  and runs out of memory if n is 10^12. There's no failure to catch, which matters only if the
  number comes from a setting or a file.
- **Nothing proves that a frame is sorted only once.** With `sort` or `sort_and_batch` changed to
  sort a copy first, every claim was still proved. The committed code does sort just once.

## 2027-01-06, a second review of the same code

No bug was found. This one looked at other builds, at threads and at stricter callers.

### What was tried
All of it was done from separate programs that import the package.
- 4,000 frames were built from known answers. Each was written out in drawing order, and then
  shuffled so that its ties kept their order. They took every number of passes from 0 to 8. Each was
  sorted with and without batches, and then again once it was in order. The order, passes and
  batches were all right, and numbers out of range, up to either end of Int, gave no batch.
- Those frames were right in a plain build, a release, builds with `--dev`, `--min` and
  `--no-avx512`, a Wasm library and a WASI program. They were right too with a debugger forcing the
  code that's for processors without AVX2. No ARM build was run.
- 16,000 more were right when several threads sorted at once. So were 400 neighbouring parts of one
  list, sorted in parallel, and one sorter's batches, read in parallel. A frame that was sorted at
  build time, in a constant, matched one sorted at run time.
- A C program sorted 400 of the frames on four threads, through a small wrapper in Stet. Valgrind
  found no bad access and no leak.
- Nine patterns of keys were timed at five sizes, from 2,499 calls to a million. They included one
  odd call in a plain frame, and buckets of equal size. None took much over 30 ns a call, with
  batches, even in a sorter with room for 50 million.

### For the owner to decide
None of these gives a wrong answer.
- **A program that says `must not panic` can't be released if it sorts.** This one builds and runs:

  ```stet
  must not panic

  import city/drawsort { DrawCall, Sorter }

  fn main() {
    var sorter = Sorter(), calls = List<DrawCall>()
    sorter.sort(edit calls)
  }
  ```

  But `stet release` refuses it, even with `--thorough`. It says that "`sort` may panic", at
  histogram.stet:76 and 17 other places. It refuses `sort_and_batch` and `batch` too. A user wouldn't
  expect that from README.md, which says that nothing in the package can panic, and that an
  importer's release proves the claims that rule it out. test/importer.sh has no `must` line, so it
  doesn't see this. It isn't counted as a bug, since no panic was seen and the package's own proof
  passes. So does the caller's, with `claim never panics` in its function in place of the `must`
  line, so the limit may be Stet's. Should such callers be supported, or told to use the claim?
- **README.md's drawing loop is refused under `must only panic explicitly`.** The release can't
  prove that `calls[batch.start..batch.start + batch.count]` is in range, though it can under
  `claim never panics` alone. With `calls.slice(…) else panic(…)`, it's released.
- **A sort needs about 70 KiB of stack.** The C program crashed with 64 KiB for each thread, and ran
  with 96 KiB. That matters only to a host with small stacks, such as an engine's fibers. README.md
  says "some tens of kilobytes", and could give the number.
- **Wasm is fast enough where JavaScript isn't.** Under node, a Wasm library sorted 100,000 calls
  and found their batches in 1.1 ms, or 3.2 ms for a mixed frame. That bears on the last review's
  first question: README.md could send web users to Wasm.
