// The laws that span several calls. This file is only here for its proofs, and users can't import
// it.

import ./slices { Chunks, Selection, Slice }

// Applying a composed slice equals applying its two parts in turn.
pub fn composing_equals_slicing_twice(items: [Int], outer: Slice, inner: Slice) -> Bool {
  claim succeeds and result

  composed = outer.resolve(items.size).then(inner)
  composed.read(items) == inner.read(outer.read(items))
}

// Reading each piece from its own chunk, and joining what was read, equals reading the whole list.
pub fn read_by_plan(items: [Int], sizes: [Int], slice: Slice) -> List<Int> {
  proved require sizes.all(size => size >= 0) and sizes.sum() == items.size
  claim succeeds and slice.resolve(items.size).reads_as(items, result)

  selection = slice.resolve(items.size)
  pieces = Chunks(sizes).plan(selection)
  var answer = List<Int>()
  for done, piece in pieces {
    invariant answer.size == if done < pieces.size { pieces[done].offset } else { selection.count }
    invariant every i in 0..answer.size { answer[i] == items[selection.position(i)] }

    chunk = items[sizes[..piece.chunk].sum()..sizes[..piece.chunk + 1].sum()]
    answer.append(piece.within.read(chunk))
  }

  answer
}

// Two selections are equal exactly when they have the same positions in the same order.
pub proof fn equality_compares_positions(a: Selection, b: Selection) {
  claim (a == b)
    == (a.count == b.count and every i in 0..a.count { a.position(i) == b.position(i) })
}

// Deleting needs no second list. It's claimed here, for Ints, since dropping a user's item may run
// the user's code.
pub fn deleting_allocates_nothing(edit items: List<Int>, slice: Slice, selection: Selection) {
  claim never allocates

  slice.delete(edit items)
  selection.delete(edit items)
}
