// The laws that span several calls. This file is only here for its proofs, and users can't import
// it.

import cost
import ./slices { Chunks, Selection, Slice }

// Applying a composed slice equals applying its two parts in turn.
pub fn composing_equals_slicing_twice(items: [Int], outer: Slice, inner: Slice) -> Bool {
  claim succeeds and result

  composed = outer.resolve(items.size).then(inner)
  composed.read(items) == inner.read(outer.read(items))
}

// Reading each piece from its own chunk, and joining what was read, equals reading the whole list.
pub fn read_by_plan(items: [Int], sizes: [Int], slice: Slice) -> List<Int> {
  proved require sizes.all(size => size >= 0) and sizes.sum() == items.size
  claim succeeds and slice.resolve(items.size).reads_as(items, result)

  selection = slice.resolve(items.size)
  pieces = Chunks(sizes).plan(selection)
  var answer = List<Int>()
  for done, piece in pieces {
    invariant answer.size == if done < pieces.size { pieces[done].offset } else { selection.count }
    invariant every i in 0..answer.size { answer[i] == items[selection.position(i)] }

    chunk = items[sizes[..piece.chunk].sum()..sizes[..piece.chunk + 1].sum()]
    answer.append(piece.within.read(chunk))
  }

  answer
}

// Two selections are equal exactly when they have the same positions in the same order.
pub proof fn equality_compares_positions(a: Selection, b: Selection) {
  claim (a == b)
    == (a.count == b.count and every i in 0..a.count { a.position(i) == b.position(i) })
}

// The work that lists take is claimed here, for Ints, since other items can cost more to copy or
// drop. Each function makes its call through a Slice or through a Selection, as it's told to.
pub type Through = slice(Slice) | selection(Selection)

// Reading visits just the selected items, however long the list is.
pub fn cost_of_reading(items: [Int], through: Through) -> List<Int> {
  claim cost.steps() <= if succeeds { 2 * (result.size + 1) } else { 0 }

  match through {
    :slice(slice) => slice.read(items)
    :selection(selection) => selection.read(items)
  }
}

// Assigning visits just the selected items too, unless it changes the list's length.
pub fn cost_of_assigning(edit items: List<Int>, through: Through, values: [Int]) {
  claim cost.steps() <= 4 * (values.size + old items.size + 1)
  claim if items.size == old items.size { cost.steps() <= 4 * (values.size + 1) }

  match through {
    :slice(slice) => slice.assign(edit items, values)
    :selection(selection) => selection.assign(edit items, values)
  }
}

// Deleting makes one pass, and needs no second list.
pub fn cost_of_deleting(edit items: List<Int>, through: Through) {
  claim cost.steps() <= 2 * (old items.size + 1)
  claim never allocates

  match through {
    :slice(slice) => slice.delete(edit items)
    :selection(selection) => selection.delete(edit items)
  }
}
