# Notes

## Open questions about the spec
- SPEC.md doesn't say whose slices these are. They follow Python's, which is what most people mean by start, stop and step.
- It doesn't say which way an intersection runs when its two parts run opposite ways. It runs the way of the first.
- It doesn't say whether assigning may change a list's length. As in Python, it may through a slice whose step is 1. Any other assignment needs one value for each position.
- Should `slice()` keep a Selection's checks? It returns an ordinary Slice, which has none. `Slice { start: 4, step: 3 }` refuses two values for a list of six, but its `resolve(6).slice()` has a step of 1, and grows the list. An empty Selection's slice inserts at the front. The alternative is a Slice that can say "never resize", which Python doesn't have.
- Should a Selection refuse a list whose length has changed? It's only refused if it doesn't fit, so after a deletion it may mean other items. The alternative is to remember the length, which would make equal positions unequal Selections.
- Should `positions()` refuse a huge selection? It tries to list it, and running out of memory stops the program. The alternatives are a limit that the caller passes, or an iterator.
- Should a step of 0 or a negative length be a failure to `catch`? Each panics in the caller, who can check first with `Step.of` or `Length.of`. The alternative makes every call on a Slice able to fail.

## Rules that must always hold
1. A slice selects its start, and then each step up to its stop, and never a position outside the list.
2. Applying a composed slice gives what applying its two parts in turn gives.
3. An intersection selects exactly the positions that both parts select.
4. A chunk plan names only chunks that hold a selected item, each once, and its pieces put the items back in the order that was asked for.
5. Assigning or deleting through a slice touches no other item, and an edit that's refused changes nothing.
6. No start, stop, step or length is so large that the arithmetic overflows, or has to walk through the positions. Only a call that returns or edits something for each position visits them, and a plan doesn't scan the chunks.
7. No call stops a program's release, whether or not the program reads input, and even if it says `must not panic` and `must terminate`.

## Other rules
- A Selection of one position or none has a step of 1, and an empty one has a `first` of 0, whatever slice it came from.
- A Selection doesn't remember the length that it was resolved against. It means the same positions in a longer list, and two from different lengths can be intersected.
- Assigning through a Slice whose step is 1, and which selects nothing, inserts the values at its start.
- If a Selection doesn't fit and is also given the wrong number of values, `assign` reports `OutOfRange`.
- `negative_size` holds the chunk's number, counted from 0. If the total has overflowed before that chunk, `too_long` is reported instead.
