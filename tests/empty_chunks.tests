// An edit at the end of a list should take no longer for the empty chunks after its last item.
// These tests count the steps of each edit, with one such chunk and with many.

import runtime
import slices { ChunkedList, Slice }
import ./edits { Edit }
import ./helpers { expect_true_layout }
import ./model { SmallSize }

const many = 5000

// The last few items, or none of them, as in an append.
type End = after_last | last(SmallSize) | backward(SmallSize)

// `given` is the number of values, if the edit can take any number.
data Change { kind: Edit, end: End, given: SmallSize }

// How the chunks came to be empty.
type Cause = never_filled | deleted | assigned_none | deleted_among_many

fn End.slice(self, length: Int) -> Slice {
  match self {
    :after_last => Slice { start: length }
    :last(count) => Slice { start: max(length - count, 0) }
    :backward(count) => Slice { start: -1, stop: -1 - count, step: -2 }
  }
}

fn with_empty_end(sizes: [SmallSize], empty_count: Int, cause: Cause) -> ChunkedList<Int> {
  front = sizes.map(size => List.filled(size, 0))
  filler = List.filled(if cause is :never_filled { 0 } else { 1 }, 0)
  var list = ChunkedList(front + List.filled(empty_count, filler))
  rest = Slice { start: sizes.sum(size => Int(size)) }
  match cause {
    :never_filled => {}
    :deleted => rest.delete_chunked(edit list)
    :assigned_none => rest.assign_chunked(edit list, [])
    :deleted_among_many => Slice.delete_many_chunked([rest], edit list)
  }

  list
}

fn steps_so_far() -> Int { runtime.read(:test_steps) else panic("steps aren't counted") }

// Returns the steps that each edit takes, in memory and by its plan together.
fn steps_of(changes: [Change], take list: ChunkedList<Int>) -> List<Int> {
  var layout = copy list.layout, steps = List<Int>()
  for change in changes {
    slice = change.end.slice(list.length())
    values = List.filled(change.kind.value_count(slice, list.length(), change.given), 7)
    before = steps_so_far()
    change.kind.make(edit list, slice, values)
    layout.update(change.kind.plan(layout, slice, values.size))
    steps.push(steps_so_far() - before)
  }

  expect layout.sizes() == list.layout.sizes()
  expect_true_layout(list)
  steps
}

test "no edit at the end takes a pass over the empty chunks" (
  sizes: [SmallSize],
  cause: Cause,
  changes: [Change],
) {
  with_one = steps_of(changes, with_empty_end(sizes, 1, cause))
  with_many = steps_of(changes, with_empty_end(sizes, many, cause))

  // A pass takes several steps for each chunk, so this only leaves room for searching them.
  expect every i, steps in with_many { steps - with_one[i] < many / 5 }
}
