// An edit at the end of a list should take no longer for the empty chunks after its last item.
// These tests count the steps of each edit, with one such chunk and with many.

import runtime
import slices { ChunkedList, Chunks, Selection, Slice }
import ./helpers { expect_true_layout }

const many = 5000

type Few = Int where 0 <= it <= 6

// Each is about the last few items, and the second number is how many values there are.
type Edit =
  | append(Few)
  | splice(Few, Few)
  | delete(Few)
  | delete_backward(Few)
  | delete_selection(Few)
  | delete_many(Few)
  | delete_many_selections(Few)

// How the chunks came to be empty.
type Cause = never_filled | deleted | assigned_none | deleted_among_many

fn last(count: Int, length: Int) -> Slice { Slice { start: max(length - count, 0) } }

fn make_in_memory(edit list: ChunkedList<Int>, change: Edit) {
  length = list.length()
  match change {
    :append(given) => last(0, length).assign_chunked(edit list, List.filled(given, 7))
    :splice(count, given) => last(count, length).assign_chunked(edit list, List.filled(given, 7))
    :delete(count) => last(count, length).delete_chunked(edit list)
    :delete_backward(count) => Slice { stop: -1 - count, step: -2 }.delete_chunked(edit list)
    :delete_selection(count) => last(count, length).resolve(length).delete_chunked(edit list)
    :delete_many(count) => Slice.delete_many_chunked([last(count, length)], edit list)
    :delete_many_selections(count) => {
      Selection.delete_many_chunked([last(count, length).resolve(length)], edit list)
    }
  }
}

fn make_by_plan(edit layout: Chunks, change: Edit) {
  length = layout.length()
  layout.update(match change {
    :append(given) => last(0, length).plan_assign(layout, given)
    :splice(count, given) => last(count, length).plan_assign(layout, given)
    :delete(count) | :delete_many(count) => last(count, length).plan_delete(layout)
    :delete_backward(count) => Slice { stop: -1 - count, step: -2 }.plan_delete(layout)
    :delete_selection(count) | :delete_many_selections(count) => {
      last(count, length).resolve(length).plan_delete(layout)
    }
  })
}

fn with_empty_end(sizes: [Few], empty_count: Int, cause: Cause) -> ChunkedList<Int> {
  front = sizes.map(size => List.filled(size, 0))
  filler = List.filled(if cause is :never_filled { 0 } else { 1 }, 0)
  var list = ChunkedList(front + List.filled(empty_count, filler))
  rest = Slice { start: sizes.sum(size => Int(size)) }
  match cause {
    :never_filled => {}
    :deleted => rest.delete_chunked(edit list)
    :assigned_none => rest.assign_chunked(edit list, [])
    :deleted_among_many => Slice.delete_many_chunked([rest], edit list)
  }

  list
}

fn steps_so_far() -> Int { runtime.read(:test_steps) else panic("steps aren't counted") }

// Returns the steps that each edit takes, in memory and by its plan together.
fn steps_of(changes: [Edit], take list: ChunkedList<Int>) -> List<Int> {
  var layout = copy list.layout, steps = List<Int>()
  for change in changes {
    before = steps_so_far()
    make_in_memory(edit list, change)
    make_by_plan(edit layout, change)
    steps.push(steps_so_far() - before)
  }

  expect layout.sizes() == list.layout.sizes()
  expect_true_layout(list)
  steps
}

test "no edit at the end takes a pass over the empty chunks" (
  sizes: [Few],
  cause: Cause,
  changes: [Edit],
) {
  with_one = steps_of(changes, with_empty_end(sizes, 1, cause))
  with_many = steps_of(changes, with_empty_end(sizes, many, cause))

  // A pass takes several steps for each chunk, so this only leaves room for searching them.
  expect every i, steps in with_many { steps - with_one[i] < many / 5 }
}
