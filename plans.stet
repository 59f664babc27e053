// Plans an edit across chunks from their sizes alone.

part of slices

// What an assignment or a deletion does to each chunk that it changes, in the selection's order.
pub type EditPlan { pub readonly parts: List<Part>, step: Step, old_length: Length }
  claim parts_are_in_order(@parts, @step)
  // Only the last chunk of a forward edit can grow, and not past the longest length.
  claim every i, part in @parts {
    room = if i == @parts.size - 1 and @step > 0 { max_length - @old_length } else { 0 }
    part.new_size - part.old_size <= room
  }

// What an edit does to one chunk. Positions count from the start of that chunk.
pub type Part {
  pub readonly chunk: Size,
  // The positions that are replaced or removed. An insertion has none.
  pub readonly within: Selection,
  // Where the first value goes, if the chunk takes any.
  pub readonly place: Length,
  // The indexes of the values that the chunk takes, which are adjacent and in order.
  pub readonly takes: Selection,
  pub readonly old_size: Length,
  pub readonly new_size: Length,
  // How many values the whole edit has.
  value_count: Length,
  // How many selected positions come before the chunk's own.
  offset: ProofOnly<Int>,
}
  claim @within.allows(@old_size, @place, @takes.count) and @within.count + @takes.count > 0
  claim @takes.step == 1 and @takes.first + @takes.count <= @value_count
  claim @new_size == @old_size - @within.count + @takes.count

// An assignment would leave more items than an Int can count: `kept` old ones and `given` new ones.
pub data TooLong { kept: Int, given: Int }

TooLong is Shown {
  fn text(self) -> LogLine {
    "the length after the edit doesn't fit in an Int: {@kept} kept, {@given} given"
  }
}

// Plans an assignment of this many values. As on a plain list, only a step of 1 may take more or
// fewer values than it selects.
pub fn Slice.plan_assign(self, layout: Chunks, value_count: Length) -> EditPlan
    fails WrongCount | TooLong {
  spec targets = @resolve(layout.length())
  spec place = min(@walk(layout.length(), 0), layout.length())
  spec left = layout.length() - targets.count

  claim terminates
  claim (fails WrongCount(_)) == (@step != 1 and value_count != targets.count)
  claim (fails TooLong(_)) == (@step == 1 and left + value_count > max_length)
  claim if fails WrongCount { selected, given } {
    selected == targets.count and given == value_count
  }

  claim if fails TooLong { kept, given } { kept == left and given == value_count }
  claim if succeeds { layout.is_plan(result, targets, place, value_count) }

  selection = @resolve(layout.length())
  if @step != 1 { selection.check_count(value_count) }
  kept = layout.length() - selection.count
  if value_count > max_length - kept { fail TooLong { kept, given: value_count } }
  (start, _) = @bounds(layout.length())
  layout.plan_edit(selection, start, value_count)
}

// Plans an assignment of this many values, which has to be one for each position.
pub fn Selection.plan_assign(self, layout: Chunks, value_count: Length) -> EditPlan
    fails OutOfRange | WrongCount {
  claim terminates
  claim succeeds == (@fits(layout.length()) and value_count == @count)
  claim (fails OutOfRange(_)) == not @fits(layout.length())
  claim if fails OutOfRange(failure) { @is_overrun(layout.length(), failure) }
  claim if fails WrongCount { selected, given } { selected == @count and given == value_count }
  claim if succeeds { layout.is_plan(result, self, @first, value_count) }

  @check_fits(layout.length())
  @check_count(value_count)
  layout.plan_edit(self, @first, value_count)
}

// Plans the removal of the selected items.
pub fn Slice.plan_delete(self, layout: Chunks) -> EditPlan {
  spec targets = @resolve(layout.length())

  claim terminates
  claim layout.is_plan(result, targets, targets.first, 0)

  selection = @resolve(layout.length())
  layout.plan_edit(selection, selection.first, 0)
}

// Plans the removal of the selected items.
pub fn Selection.plan_delete(self, layout: Chunks) -> EditPlan fails OutOfRange {
  claim terminates
  claim succeeds == @fits(layout.length())
  claim if fails OutOfRange(failure) { @is_overrun(layout.length(), failure) }
  claim if succeeds { layout.is_plan(result, self, @first, 0) }

  @check_fits(layout.length())
  layout.plan_edit(self, @first, 0)
}

// Whether none of the chunk's old items are left afterward, so that it needn't be fetched.
pub fn Part.keeps_none(self) -> Bool {
  claim result == every position in 0..@old_size { @within.selects(position) }

  proof selects_all(@within, @old_size)
  @within.count == @old_size
}

// Returns the part that comes at this index when the lowest chunk is first.
fn EditPlan.nth_lowest_part(self, index: Int) -> Part {
  proved require 0 <= index < @parts.size

  @parts[if @step > 0 { index } else { @parts.size - 1 - index }]
}

// The index at which `nth_lowest_part` returns the part that has this index in `parts`.
spec fn EditPlan.rank(self, index: Int) -> Int {
  if @step > 0 { index } else { @parts.size - 1 - index }
}

// A deletion is an edit with no values. `place` is where the values go if nothing is selected.
fn Chunks.plan_edit(self, selection: Selection, place: Int, value_count: Length) -> EditPlan {
  proved require selection.allows(@start(@count()), place, value_count)
  proved require @start(@count()) - selection.count + value_count <= max_length
  claim @is_plan(result, selection, place, value_count)

  parts: List<Part> = if selection.count == 0 and value_count > 0 {
    [@insertion(place, value_count)]
  } else {
    pieces = @split(selection)
    proof pieces_are_whole(self, pieces, selection)
    pieces.map(piece => @replacement(piece, selection, value_count))
  }

  EditPlan { parts, step: selection.step, old_length: @length() }
}

// Each position takes a value until they run out, and the last piece takes any that are left over.
fn Chunks.replacement(self, piece: Piece, selection: Selection, value_count: Length) -> Part {
  proved require @is_piece_of(piece, selection)
    and @is_whole(piece.chunk, piece.offset, piece.within.count, selection)
  proved require selection.allows(@start(@count()), selection.first, value_count)
  proved require @start(@count()) - selection.count + value_count <= max_length
  claim result.chunk == piece.chunk
    and result.offset == piece.offset
    and result.within == piece.within
  claim @has_chunk_of(result) and result.value_count == value_count
  claim @is_replacement(result, selection, value_count)

  end = piece.offset + piece.within.count
  from = min(piece.offset, value_count)
  to = if end == selection.count { value_count } else { min(end, value_count) }
  old_size = @items_in(piece.chunk)
  Part {
    chunk: piece.chunk,
    within: piece.within,
    place: piece.within.first,
    takes: Selection.of(from, 1, to - from),
    old_size,
    new_size: old_size - piece.within.count + (to - from),
    value_count,
    offset: proof_only(piece.offset),
  }
}

// The values join the item just before them, or else go at the front of chunk 0.
fn Chunks.insertion(self, place: Length, value_count: Length) -> Part {
  proved require place <= @start(@count()) and 0 < value_count <= max_length - @start(@count())
  claim @has_chunk_of(result) and result.value_count == value_count
  claim @is_insertion(result, place, value_count)

  (chunk, start) = if place > 0 {
    previous = @span_at(place - 1)
    (previous.chunk, previous.start)
  } else {
    (0, 0)
  }

  old_size = @items_in(chunk)
  Part {
    chunk,
    within: Selection.empty(),
    place: place - start,
    takes: Selection.of(0, 1, value_count),
    old_size,
    new_size: old_size + value_count,
    value_count,
    offset: proof_only(0),
  }
}

// The plan is the one for putting this many values in the selection's place. It names each chunk
// that holds a selected item or gains an item, once, in the selection's order, and no other.
pub spec fn Chunks.is_plan(
  self,
  plan: EditPlan,
  selection: Selection,
  place: Int,
  value_count: Int,
) -> Bool {
  @matches(plan)
    and selection.allows(@start(@count()), place, value_count)
    and parts_are_in_order(plan.parts, selection.step)
    and (every part in plan.parts { part.value_count == value_count })
    and if selection.count == 0 and value_count > 0 {
      plan.parts.size == 1 and @is_insertion(plan.parts[0], place, value_count)
    } else {
      (every part in plan.parts { @is_replacement(part, selection, value_count) })
        and every index in 0..selection.count {
          any part in plan.parts { @holds(part.chunk, selection.position(index)) }
        }
    }
}

// The part has all the selected positions that are in its chunk, of which there's at least one. It
// takes the values with the same indexes, and if it has the last position, any that are left over.
pub spec fn Chunks.is_replacement(
  self,
  part: Part,
  selection: Selection,
  value_count: Int,
) -> Bool {
  end = part.offset + part.within.count
  last = if end == selection.count { value_count } else { min(end, value_count) }
  part.chunk < @count()
    and 0 <= part.offset < end <= selection.count
    and @is_whole(part.chunk, part.offset, part.within.count, selection)
    and (every i in 0..part.within.count {
      @start(part.chunk) + part.within.position(i) == selection.position(part.offset + i)
    })
    and part.place == part.within.first
    and part.takes.count == max(last - part.offset, 0)
    and (part.takes.count == 0 or part.takes.first == part.offset)
}

// The part takes all the values, and puts them after the item before `place`, in that item's chunk.
// If there's no such item, it puts them at the front of chunk 0.
pub spec fn Chunks.is_insertion(self, part: Part, place: Int, value_count: Int) -> Bool {
  (if place > 0 { @holds(part.chunk, place - 1) } else { part.chunk == 0 })
    and @start(part.chunk) + part.place == place
    and part.within.count == 0
    and part.takes.count == value_count
}

// The positions at `count` indexes from `offset` on are in the chunk, and no others are.
pub spec fn Chunks.is_whole(
  self,
  chunk: Int,
  offset: Int,
  count: Int,
  selection: Selection,
) -> Bool {
  every index in 0..selection.count {
    @holds(chunk, selection.position(index)) == (offset <= index < offset + count)
  }
}

pub spec fn Chunks.holds(self, chunk: Int, position: Int) -> Bool {
  0 <= chunk < @count() and @start(chunk) <= position < @start(chunk + 1)
}

// The layout has the length, and the named chunks have the sizes, that the plan was made for.
pub spec fn Chunks.matches(self, plan: EditPlan) -> Bool {
  @start(@count()) == plan.old_length and every part in plan.parts { @has_chunk_of(part) }
}

// With no chunks, a part may still name an empty chunk 0, which the edit creates.
pub spec fn Chunks.has_chunk_of(self, part: Part) -> Bool {
  if part.chunk < @count() {
    part.old_size == @size(part.chunk)
  } else {
    part.chunk == 0 and part.old_size == 0
  }
}

// The parts go through the chunks in the step's direction, and so name none twice.
pub spec fn parts_are_in_order(parts: [Part], step: Int) -> Bool {
  every j in 0..parts.size {
    every i in 0..j { precedes(parts[i].chunk, parts[j].chunk, step) }
  }
}

// A list of this length can take the edit. Unless there's a value for each position or none at all,
// the positions have to be a run that begins at `place`.
pub spec fn Selection.allows(self, length: Int, place: Int, value_count: Int) -> Bool {
  @lies_within(length) and (value_count == @count or value_count == 0 or @is_run(length, place))
}

// A run is adjacent positions, lowest first. This one begins at `place`, even if it's empty.
pub spec fn Selection.is_run(self, length: Int, place: Int) -> Bool {
  @step == 1 and 0 <= place <= length - @count and (@count == 0 or place == @first)
}
