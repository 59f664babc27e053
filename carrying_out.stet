// Carries out an edit's plan, on one chunk at a time and on the layout.

part of slices

// A plan was used on something that it wasn't made for. `chunk` holds the number of a chunk whose
// size is wrong, and `value_count` and `length` hold the numbers that the plan was made for.
pub type NotAsPlanned = chunk(Int) | value_count(Int) | length(Int)

NotAsPlanned is Shown {
  fn text(self) -> LogLine {
    match self {
      :chunk(chunk) => "chunk {chunk} isn't the size that the plan was made for"
      :value_count(count) => "the number of values isn't the {count} that was planned"
      :length(length) => "the layout's length isn't the {length} that the plan was made for"
    }
  }
}

// Carries out this part of an assignment on its chunk. Pass all of the edit's values, and it takes
// its own share. If the part keeps none of the old items, an empty list can stand in for them.
pub fn Part.assign<T: Copy>(self, edit items: List<T>, values: [T]) fails NotAsPlanned {
  from values

  claim succeeds == (@accepts(old items.size) and values.size == @value_count)
  claim if fails NotAsPlanned(failure) { @is_refusal(old items.size, failure) }
  claim if succeeds {
    @edits_chunk_as(old items, values, items)
  } else {
    identical(items, old items)
  }

  @check(items.size, values.size)
  @write(edit items, values)
}

// Carries out this part of a deletion on its chunk. It's `assign` with no values, for any kind of
// item.
pub fn Part.delete<T>(self, edit items: List<T>) fails NotAsPlanned {
  claim succeeds == (@accepts(old items.size) and @value_count == 0)
  claim if fails NotAsPlanned(failure) { @is_refusal(old items.size, failure) }
  claim if succeeds { @edits_chunk_as(old items, [], items) } else { identical(items, old items) }

  @check(items.size, 0)
  if items.size == @old_size { @remove(edit items) }
}

// Going on with the wrong chunk or the wrong values would silently lose items.
fn Part.check(self, size: Length, value_count: Length) fails NotAsPlanned {
  claim succeeds == (@accepts(size) and value_count == @value_count)
  claim if fails NotAsPlanned(failure) { @is_refusal(size, failure) }

  if size != @old_size and not (size == 0 and @keeps_none()) { fail :chunk(@chunk) }
  if value_count != @value_count { fail :value_count(@value_count) }
}

fn Part.write<T: Copy>(self, edit items: List<T>, values: [T]) {
  from values

  proved require @accepts(items.size) and values.size == @value_count
  claim items.size == @new_size
  claim @edits_chunk_as(old items, values, items)

  spec before = items
  taken = values[@takes.first..@takes.first + @takes.count]
  if items.size != @old_size {
    // The chunk wasn't fetched, since the values are all that it will hold.
    items.extend(taken)
    if @within.step < 0 { items.reverse() }
  } else if taken.size == @within.count {
    @within.scatter(edit items, taken)
  } else if taken.is_empty() {
    @within.remove_from(edit items)
  } else {
    items.replace_range(@place, @place + @within.count, copy taken)
  }

  proof if before.size == @old_size { forms_agree(@within, @place, before, taken, items) }
}

fn Part.remove<T>(self, edit items: List<T>) {
  proved require items.size == @old_size and @value_count == 0
  claim items.size == @new_size
  claim @edits_chunk_as(old items, [], items)

  spec before = items
  @within.remove_from(edit items)
  proof forms_agree(@within, @place, before, [], items)
}

// Gives each chunk that the plan names its new size, so that the layout is ready for the next plan.
pub fn Chunks.update(edit self, plan: EditPlan) fails NotAsPlanned {
  claim succeeds == (old self).matches(plan)
  claim if succeeds { plan.resizes(old self, self) } else { identical(self, old self) }
  claim (fails :length(_)) == (old @length() != plan.old_length)
  claim if fails :length(length) { length == plan.old_length }
  claim if fails :chunk(chunk) {
    any part in plan.parts { part.chunk == chunk and not @has_chunk_of(part) }
  }

  claim never fails :value_count(_)

  if @length() != plan.old_length { fail :length(plan.old_length) }
  for part in plan.parts {
    if part.chunk >= editable_count(@chunk_count()) or @items_in(part.chunk) != part.old_size {
      fail :chunk(part.chunk)
    }
  }

  @resize(plan)
}

// The chunk has the size that was planned, or it's an empty stand-in for one that keeps nothing.
pub spec fn Part.accepts(self, size: Int) -> Bool {
  size == @old_size or (size == 0 and @within.count == @old_size)
}

// A chunk of the wrong size is reported before a wrong number of values.
pub spec fn Part.is_refusal(self, size: Int, failure: NotAsPlanned) -> Bool {
  if @accepts(size) { failure == :value_count(@value_count) } else { failure == :chunk(@chunk) }
}

// `after` is what this part makes of its chunk. If `before` is a stand-in, it's the values alone.
pub spec fn Part.edits_chunk_as<T: Exact>(self, before: [T], values: [T], after: [T]) -> Bool {
  opaque

  if values.size != @value_count or after.size != @new_size { return false }
  taken = values[@takes.first..@takes.first + @takes.count]
  if before.size == @old_size {
    @within.edits_as(@place, before, taken, after)
  } else {
    identical(after, if @within.step > 0 { taken } else { taken.reversed() })
  }
}

// `after` is what a plain list's edit makes of `before`: a deletion if there are no values, a
// replacement if there's one for each position, and a splice if the positions are a run at `place`.
pub spec fn Selection.edits_as<T: Exact>(
  self,
  place: Int,
  before: [T],
  values: [T],
  after: [T],
) -> Bool {
  (if values.size == 0 { identical(after, @unselected(before)) })
    and (if values.size == @count { @assigns_as(before, values, after) })
    and if @is_run(before.size, place) {
      identical(after, before[..place] + values + before[place + @count..])
    }
}

// The chunks that the plan names have their new sizes in `after`, and the others have their old
// ones.
pub spec fn EditPlan.resizes(self, before: Chunks, after: Chunks) -> Bool {
  after.count() == @count_after(before.count())
    and (every part in @parts {
      part.chunk < after.count() and after.size(part.chunk) == part.new_size
    })
    and every chunk in 0..before.count() {
      @names(chunk) or after.size(chunk) == before.size(chunk)
    }
}

// The number of chunks stays the same, unless there were none and the edit has values.
pub spec fn EditPlan.count_after(self, count: Int) -> Int {
  if count == 0 and @parts.size > 0 { 1 } else { count }
}

pub spec fn EditPlan.names(self, chunk: Int) -> Bool {
  any part in @parts { part.chunk == chunk }
}
