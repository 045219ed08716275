# Notes

## Open questions
None.

## Rules that must always hold
1. Calls come out in drawing order: a lower layer goes down before a higher one, and within a layer
   the calls that share a material sit together, lowest material first.
2. Every call is drawn exactly once. None is lost, repeated or changed, and none is left over from
   an earlier frame.
3. Calls with the same layer and material keep the order they arrived in.
4. A layer or a material that doesn't fit its part of the key is refused, and never changes the
   other part. Every value that fits is accepted.
5. A byte that's the same in every key costs no pass, and skipping it never changes the result.
6. Sorting a frame that's no larger than an earlier one allocates nothing.

## Other rules
- If a layer and a material are both out of range, the error names the layer.
