# Notes

## Open question
- Should `ChunkedList(chunks)` free the spare room in the lists that it's given? It doesn't, so rule 14 leaves that room out. A List doesn't say how much it has, so freeing it would move every item of every chunk, and a call that now takes one pass over the chunks mustn't get noticeably slower. README.md tells callers to use `shrink_to_fit()` first.

## Rules that must always hold
1. A slice selects its start, and then each step up to its stop, and never a position outside the list.
2. Applying a composed slice gives what applying its two parts in turn gives.
3. An intersection selects exactly the positions that both parts select.
4. A chunk plan names only chunks that hold a selected item, each once, and its pieces put the items back in the order that was asked for.
5. Assigning or deleting through a slice touches no other item, and a call that's refused changes nothing.
6. No start, stop, step or length is so large that the arithmetic overflows, or has to walk through the positions. Only a call that returns or edits something for each position visits them, and a plan doesn't scan the chunks.
7. No call stops a program's release, whether or not the program reads input, and even if it says `must not panic` and `must terminate`. Items that a released program can edit on a plain list, such as those that hold a function, can be edited in chunks too.
8. After any edit across chunks, by its plan or in memory, the chunks joined together equal what the same edit makes of the plain list, and the new layout has their true sizes.
9. An edit's plan names each chunk that holds a selected item or gains an item, once, in the selection's order, and no other. The edit changes only those chunks, and a call that's refused changes none. An edit by a plan takes a call for each part, and the parts before a refused one stay done.
10. Chunks keep their numbers. None is removed, split or merged, and an item that stays never changes chunk.
11. Only working out new sizes takes a pass over the chunks, so a read doesn't, and nor does an assignment that changes no size. No edit copies or visits the items of a chunk that its plan doesn't name, or, when several slices are deleted, of one that holds no selected item.
12. Deleting several slices or selections removes just the items that any of them selects in the list as it was, whatever their order. An item that several select is deleted once, and given just one, the call leaves what deleting it alone does.
13. After deleting several from a chunked list, the chunks joined together equal what the same call makes of the plain list. The call doesn't shift the list, or take a pass over the chunks, for each one.
14. A ChunkedList's memory is in proportion to the items and chunks that it has now, whatever it held before. Giving memory back doesn't make a run of small edits slow.
15. An edit at the end of a list takes no pass over the empty chunks after its last item, in memory or from the sizes alone.

## Other rules
- A Selection of one position or none has a step of 1, and an empty one has a `first` of 0, whatever slice it came from.
- A Selection doesn't remember the length that it was resolved against. It means the same positions in any list that it fits, even if a deletion has put other items there, and two from different lengths can be intersected.
- Assigning through a Slice whose step is 1, and which selects nothing, inserts the values at its start.
- If a Selection doesn't fit and is also given the wrong number of values, `assign` reports `OutOfRange`.
- `negative_size` holds the chunk's number, counted from 0. If the total has overflowed before that chunk, `too_long` is reported instead.
- If a Part is given a chunk of the wrong size and also the wrong number of values, it reports `chunk`. `update` reports `length` before `chunk`, and takes any plan whose length and named chunks' sizes are the layout's.
