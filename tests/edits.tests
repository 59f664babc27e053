// The calls that edit across chunks, for tests that draw a series of them. Add a new one here, and
// those tests will all make it.

import slices { ChunkedList, Chunks, EditPlan, Selection, Slice }

// A splice assigns through the slice with its step set to 1, so it takes any number of values. The
// other two assignments need one for each position.
pub table Edit           | can_resize: Bool | is_deletion: Bool {
  splice                 | true             | false
  assign_slice           | false            | false
  assign_selection       | false            | false
  delete_slice           | true             | true
  delete_selection       | true             | true
  delete_many_slices     | true             | true
  delete_many_selections | true             | true
}

// The slice that this edit really goes through.
pub fn Edit.target(self, slice: Slice) -> Slice {
  if self is :splice { Slice { ..slice, step: 1 } } else { slice }
}

// How many values this edit needs in a list of that length. A splice takes the number that's given.
pub fn Edit.value_count(self, slice: Slice, length: Int, given: Int) -> Int {
  if @is_deletion { 0 } else if @can_resize { given } else { slice.resolve(length).count }
}

// Makes the edit in memory. A deletion ignores the values.
pub fn Edit.make<T: Copy>(self, edit list: ChunkedList<T>, slice: Slice, values: [T]) {
  from values

  selection = slice.resolve(list.length())
  match self {
    :splice | :assign_slice => @target(slice).assign_chunked(edit list, values)
    :assign_selection => selection.assign_chunked(edit list, values)
    :delete_slice => slice.delete_chunked(edit list)
    :delete_selection => selection.delete_chunked(edit list)
    :delete_many_slices => Slice.delete_many_chunked([slice], edit list)
    :delete_many_selections => Selection.delete_many_chunked([selection], edit list)
  }
}

// Plans the same edit. There's no plan for deleting several, so it plans deleting the one.
pub fn Edit.plan(self, layout: Chunks, slice: Slice, value_count: Int) -> EditPlan {
  selection = slice.resolve(layout.length())
  match self {
    :splice | :assign_slice => @target(slice).plan_assign(layout, value_count)
    :assign_selection => selection.plan_assign(layout, value_count)
    :delete_slice | :delete_many_slices => slice.plan_delete(layout)
    :delete_selection | :delete_many_selections => selection.plan_delete(layout)
  }
}
