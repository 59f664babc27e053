// The laws that span several calls. This file is only here for its proofs, and users can't import
// it.

import ./slices {
  ChunkedList, Chunks, EditPlan, Selection, Slice, joined, keeps_unselected, one_is_alone,
  plan_edits_whole_list, stand_in_is_enough, are_carried_out,
}

// Applying a composed slice equals applying its two parts in turn.
pub fn composing_equals_slicing_twice(items: [Int], outer: Slice, inner: Slice) -> Bool {
  claim succeeds and result

  composed = outer.resolve(items.size).then(inner)
  composed.read(items) == inner.read(outer.read(items))
}

// Reading each piece from its own chunk, and joining what was read, equals reading the whole list.
pub fn read_by_plan(items: [Int], sizes: [Int], slice: Slice) -> List<Int> {
  proved require sizes.all(size => size >= 0) and sizes.sum() == items.size
  claim succeeds and slice.resolve(items.size).reads_as(items, result)

  selection = slice.resolve(items.size)
  pieces = Chunks(sizes).plan(selection)
  var answer = List<Int>()
  for done, piece in pieces {
    invariant answer.size == if done < pieces.size { pieces[done].offset } else { selection.count }
    invariant every i in 0..answer.size { answer[i] == items[selection.position(i)] }

    chunk = items[sizes[..piece.chunk].sum()..sizes[..piece.chunk + 1].sum()]
    answer.append(piece.within.read(chunk))
  }

  answer
}

// Two selections are equal exactly when they have the same positions in the same order.
pub proof fn equality_compares_positions(a: Selection, b: Selection) {
  claim (a == b)
    == (a.count == b.count and every i in 0..a.count { a.position(i) == b.position(i) })
}

// Deleting needs no second list. It's claimed here, for Ints, since dropping a user's item may run
// the user's code.
pub fn deleting_allocates_nothing(edit items: List<Int>, slice: Slice, selection: Selection) {
  claim never allocates

  slice.delete(edit items)
  selection.delete(edit items)
}

pub type Edit = assign_slice | assign_selection | delete_slice | delete_selection

// A chunked list that holds a plain list's items still does after the same edit is made to both.
pub fn chunked_list_follows_plain_list(
  edit list: ChunkedList<Int>,
  edit plain: List<Int>,
  kind: Edit,
  slice: Slice,
  selection: Selection,
  values: [Int],
) {
  proved require joined(list.chunks) == plain
  claim joined(list.chunks) == plain

  match kind {
    :assign_slice => {
      slice.assign_chunked(edit list, values)
      slice.assign(edit plain, values)
    }
    :assign_selection => {
      selection.assign_chunked(edit list, values)
      selection.assign(edit plain, values)
    }
    :delete_slice => {
      slice.delete_chunked(edit list)
      slice.delete(edit plain)
    }
    :delete_selection => {
      selection.delete_chunked(edit list)
      selection.delete(edit plain)
    }
  }
}

// Carrying out a plan's parts in any order, with or without fetching the chunks that keep nothing,
// is never refused. It makes the plain list's edit, and the updated layout has the true sizes.
pub fn edit_by_plan(
  edit stored: List<List<Int>>,
  edit layout: Chunks,
  plan: EditPlan,
  selection: Selection,
  place: Int,
  values: [Int],
  order: [Int],
  is_fetched: [Bool],
) {
  proved require layout.describes(stored) and layout.is_plan(plan, selection, place, values.size)
  proved require is_order(order, plan.parts.size) and is_fetched.size == order.size
  claim succeeds and layout.describes(stored) and plan.edits_chunks_as(old stored, values, stored)
  claim selection.edits_as(place, joined(old stored), values, joined(stored))

  spec original = stored
  if stored.is_empty() and not plan.parts.is_empty() { stored.push([]) }
  spec before = stored
  parts = order.map(index => plan.parts[index])
  for done, part in parts {
    invariant are_carried_out(parts[..done], before, values, stored)

    if part.keeps_none() and not is_fetched[done] { stored[part.chunk].clear() }
    if values.is_empty() {
      part.delete(edit stored[part.chunk])
    } else {
      part.assign(edit stored[part.chunk], values)
    }

    proof if part.keeps_none() and not is_fetched[done] {
      stand_in_is_enough(part, before[part.chunk], values, stored[part.chunk])
    }
  }

  proof plan_edits_whole_list(layout, plan, selection, place, original, values, stored)
  layout.update(plan)
}

// The list has each index below `count` once.
pub spec fn is_order(order: [Int], count: Int) -> Bool {
  (every index in order { 0 <= index < count })
    and (every index in 0..count { order.has(index) })
    and every j in 0..order.size {
      every i in 0..j { order[i] != order[j] }
    }
}

// Given just one slice or selection, deleting several leaves what deleting it alone does.
pub fn deleting_one_of_many(
  edit many: List<Int>,
  edit alone: List<Int>,
  is_slice: Bool,
  slice: Slice,
  selection: Selection,
) {
  proved require many == alone
  claim many == alone

  if is_slice {
    proof one_is_alone([slice].map(each => each.resolve(many.size)), many)
    Slice.delete_many([slice], edit many)
    slice.delete(edit alone)
  } else {
    proof one_is_alone([selection], many)
    Selection.delete_many([selection], edit many) catch _ {}
    selection.delete(edit alone) catch _ {}
  }
}

// A chunked list that holds a plain list's items still does after several slices or selections are
// deleted from both, even if that's refused.
pub fn deleting_many_follows_plain_list(
  edit list: ChunkedList<Int>,
  edit plain: List<Int>,
  is_slice: Bool,
  slices: [Slice],
  selections: [Selection],
) {
  proved require joined(list.chunks) == plain
  claim joined(list.chunks) == plain

  if is_slice {
    Slice.delete_many_chunked(slices, edit list)
    Slice.delete_many(slices, edit plain)
  } else {
    Selection.delete_many_chunked(selections, edit list) catch _ {}
    Selection.delete_many(selections, edit plain) catch _ {}
  }
}

// However the slices overlap, no item is lost that none of them asked for, and nothing is left but
// such items.
pub fn deleting_many_spares_the_rest(edit items: List<Int>, slices: [Slice]) {
  spec before = old items

  claim every item: Int {
    items.has(item) == any at in 0..before.size {
      before[at] == item and every slice in slices { not slice.resolve(before.size).selects(at) }
    }
  }

  proof keeps_unselected(slices.map(slice => slice.resolve(items.size)), items)
  Slice.delete_many(slices, edit items)
}
