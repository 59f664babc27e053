// Deletes several slices in one call. It marks every selected item before it moves any, so the
// slices may overlap or interleave, and their order doesn't matter.

part of slices

// Removes each item that any of the slices selects in the list as it is now.
pub fn Slice.delete_many<T>(slices: [Slice], edit items: List<T>) {
  remove_many(resolve_each(slices, items.size), edit items)
}

// Removes each item that any of the selections has. If some don't fit, it fails as the first of
// those would alone.
pub fn Selection.delete_many<T>(selections: [Selection], edit items: List<T>) fails OutOfRange {
  check_all_fit(selections, items.size)
  remove_many(selections, edit items)
}

// Works as `delete_many` does on a plain list. The items that stay keep their chunks.
pub fn Slice.delete_many_chunked<T>(slices: [Slice], edit list: ChunkedList<T>) {
  list.remove_many(resolve_each(slices, list.length()))
}

// Works as `delete_many` does on a plain list. The items that stay keep their chunks.
pub fn Selection.delete_many_chunked<T>(selections: [Selection], edit list: ChunkedList<T>)
    fails OutOfRange {
  check_all_fit(selections, list.length())
  list.remove_many(selections)
}

fn resolve_each(slices: [Slice], length: Length) -> List<Selection> {
  slices.map(slice => slice.resolve(length))
}

fn check_all_fit(selections: [Selection], length: Length) fails OutOfRange {
  for selection in selections { selection.check_fits(length) }
}

fn remove_many<T>(selections: [Selection], edit items: List<T>) {
  var marks = Marks {}
  for selection in merged(selections) { marks.add(selection, items.size) }
  marks.remove_from(edit items)
}

fn ChunkedList.remove_many(edit self, selections: [Selection]) {
  by_chunk = @layout.marks(selections)
  lowest = by_chunk.keys().min() else return
  for chunk, marks in by_chunk { marks.remove_from(edit @chunks[chunk]) }
  @layout.measure(@chunks, lowest)
}

// Returns the marks for each chunk that holds a selected item, by the chunk's number.
fn Chunks.marks(self, selections: [Selection]) -> Map<Int, Marks> {
  var by_chunk = Map<Int, Marks>()
  for selection in merged(selections) {
    for piece in @split(selection) {
      size = @starts[piece.chunk + 1] - @starts[piece.chunk]
      by_chunk.get_or_insert(piece.chunk, Marks {}).add(piece.within, size)
    }
  }

  by_chunk
}

// Gives the chunks from `lowest` on the sizes that they have now, in one pass.
fn Chunks.measure<T>(edit self, chunks: [List<T>], lowest: Int) {
  for chunk in lowest..chunks.size { @starts[chunk + 1] = @starts[chunk] + chunks[chunk].size }
}

// Returns selections that have the same positions between them, and aren't empty. Those with the
// same stride that overlap become one, or each would be walked through, however many there were.
fn merged(selections: [Selection]) -> List<Selection> {
  var sorted = selections.filter(each => each.count > 0).map(each => each.ascending())
  sorted.sort_by(each => (each.step, each.first % each.step, each.first))
  var runs = List<Selection>()
  for next in sorted {
    if runs.last()?.extended_by(next) is some(both) {
      runs[runs.size - 1] = both
    } else {
      runs.push(next)
    }
  }

  runs
}

// Returns the positions of both, if `next` begins at one of these and has the same step.
fn Selection.extended_by(self, next: Selection) -> Selection? {
  if next.step != @step { return none }
  index = try @find(next.first)
  Selection.of(@first, @step, max(@count, index + next.count))
}

// Which items of a list are to be deleted. The flags run backward from its last item to its lowest
// marked one, so the items that won't move cost nothing.
type Marks { from_end: List<Bool> = [] }

// Marks the selected items of a list of this length. There has to be at least one.
fn Marks.add(edit self, selection: Selection, length: Length) {
  @from_end.grow_to(length - selection.ascending().first, false)
  for index in 0..selection.count { @from_end[length - 1 - selection.at(index)] = true }
}

// Takes one pass, in which swapping carries the marked items to the end, so none is copied.
fn Marks.remove_from<T>(self, edit items: List<T>) {
  var removed = 0
  for at in items.size - @from_end.size..items.size {
    if @from_end[items.size - 1 - at] { removed += 1 } else { items.swap(at - removed, at) }
  }

  items.truncate(items.size - removed)
}
