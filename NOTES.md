# Notes

## Rules that must always hold
1. A slice selects its start, and then each step up to its stop, and never a position outside the list.
2. Applying a composed slice gives what applying its two parts in turn gives.
3. An intersection selects exactly the positions that both parts select.
4. A plan names each chunk that holds a selected item or gains an item, once, in the selection's order, and no other. A read's pieces put the items back in the order that was asked for.
5. An edit touches no item that isn't selected, and no chunk that neither holds a selected item nor gains an item. A call that's refused changes nothing. An edit by a plan takes a call for each part, so the parts before a refused one stay done.
6. Deleting several slices or selections removes just the items that any of them selects in the list as it was, whatever their order. An item that several select is deleted once, and given just one, the call leaves what deleting it alone does.
7. After any edit across chunks, whether by a plan, in memory or of several slices, the chunks joined together equal what the same edit makes of the plain list, and the layout has their true sizes.
8. Chunks keep their numbers. None is removed, split or merged, and an item that stays never changes chunk.
9. No start, stop, step or length is so large that the arithmetic overflows.
10. A call does no more work than its answer needs:
    - Only a call that returns or edits something for each position visits the positions, however large the numbers are.
    - Only working out new sizes takes a pass over the chunks. So a plan doesn't, nor does a read, nor an assignment that changes no size. An edit at the end of a list takes no pass over the empty chunks after its last item, in memory or from the sizes alone.
    - No edit copies or visits the items of a chunk that neither holds a selected item nor gains an item.
    - Deleting several slices doesn't shift the list, or take a pass over the chunks, for each one.
11. A ChunkedList's memory is in proportion to the items and chunks that it has now, whatever it held before. That leaves out any spare room in the lists that are given to `ChunkedList(chunks)`, which keeps it. Giving memory back doesn't make a series of small edits slow.
12. No call stops a program's release, whether or not the program reads input, and even if it says `must not panic` and `must terminate`. Items that a released program can edit on a plain list, such as those that hold a function, can be edited in chunks too.

## Other rules
- A Selection of one position or none has a step of 1, and an empty one has a `first` of 0, whatever slice it came from.
- A Selection means the same positions in any list that it fits, whatever length it was resolved against, and even if a deletion has put other items there. Two from different lengths can be intersected.
- Assigning through a Slice whose step is 1, and which selects nothing, inserts the values at its start.
- `negative_size` holds the chunk's number, counted from 0. If the total has overflowed before that chunk, `too_long` is reported instead.
- If a Part is given a chunk of the wrong size and also the wrong number of values, it reports `chunk`. `update` reports `length` before `chunk`, and takes any plan whose length and named chunks' sizes are the layout's.
