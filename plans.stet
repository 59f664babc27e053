// Plans an edit across chunks from their sizes alone.

part of slices

// What an assignment or a deletion does to each chunk that it changes, in the selection's order.
pub type EditPlan { pub readonly parts: List<Part>, step: Step, old_length: Length }

// What an edit does to one chunk. Positions count from the start of that chunk.
pub type Part {
  pub readonly chunk: Size,
  // The positions that are replaced or removed. An insertion has none.
  pub readonly within: Selection,
  // Where the first value goes, if the chunk takes any.
  pub readonly place: Length,
  // The indexes of the values that the chunk takes, which are adjacent and in order.
  pub readonly takes: Selection,
  pub readonly old_size: Length,
  pub readonly new_size: Length,
  // How many values the whole edit has.
  value_count: Length,
}

// An assignment would leave more items than an Int can count: `kept` old ones and `given` new ones.
pub data TooLong { kept: Int, given: Int }

TooLong is Shown {
  fn text(self) -> LogLine {
    "the length after the edit doesn't fit in an Int: {@kept} kept, {@given} given"
  }
}

// Plans an assignment of this many values. As on a plain list, only a step of 1 may take more or
// fewer values than it selects.
pub fn Slice.plan_assign(self, layout: Chunks, value_count: Length) -> EditPlan
    fails WrongCount | TooLong {
  selection = @resolve(layout.length())
  if @step != 1 { selection.check_count(value_count) }
  kept = layout.length() - selection.count
  if value_count > max_length - kept { fail TooLong { kept, given: value_count } }
  (start, _) = @bounds(layout.length())
  layout.plan_edit(selection, start, value_count)
}

// Plans an assignment of this many values, which has to be one for each position.
pub fn Selection.plan_assign(self, layout: Chunks, value_count: Length) -> EditPlan
    fails OutOfRange | WrongCount {
  @check_fits(layout.length())
  @check_count(value_count)
  layout.plan_edit(self, @first, value_count)
}

// Plans the removal of the selected items.
pub fn Slice.plan_delete(self, layout: Chunks) -> EditPlan {
  selection = @resolve(layout.length())
  layout.plan_edit(selection, selection.first, 0)
}

// Plans the removal of the selected items.
pub fn Selection.plan_delete(self, layout: Chunks) -> EditPlan fails OutOfRange {
  @check_fits(layout.length())
  layout.plan_edit(self, @first, 0)
}

// Whether none of the chunk's old items are left afterward, so that it needn't be fetched.
pub fn Part.keeps_none(self) -> Bool { @within.count == @old_size }

// A deletion is an edit with no values. `place` is where the values go if nothing is selected.
fn Chunks.plan_edit(self, selection: Selection, place: Int, value_count: Length) -> EditPlan {
  parts: List<Part> = if selection.count == 0 and value_count > 0 {
    [@insertion(place, value_count)]
  } else {
    @split(selection).map(piece => @replacement(piece, selection.count, value_count))
  }

  EditPlan { parts, step: selection.step, old_length: @length() }
}

// Each position takes a value until they run out, and the last piece takes any that are left over.
fn Chunks.replacement(self, piece: Piece, selected: Length, value_count: Length) -> Part {
  end = piece.offset + piece.within.count
  from = min(piece.offset, value_count)
  to = if end == selected { value_count } else { min(end, value_count) }
  old_size = @starts[piece.chunk + 1] - @starts[piece.chunk]
  Part {
    chunk: piece.chunk,
    within: piece.within,
    place: piece.within.first,
    takes: Selection.of(from, 1, to - from),
    old_size,
    new_size: old_size - piece.within.count + (to - from),
    value_count,
  }
}

// The values join the item just before them, or else go at the front of chunk 0.
fn Chunks.insertion(self, place: Length, value_count: Length) -> Part {
  chunk = if place > 0 { @holder_of(place - 1) } else { 0 }
  old_size = @size_of(chunk) else 0  // With no chunks, the edit creates chunk 0.
  Part {
    chunk,
    within: Selection.empty(),
    place: place - @starts[chunk],
    takes: Selection.of(0, 1, value_count),
    old_size,
    new_size: old_size + value_count,
    value_count,
  }
}
