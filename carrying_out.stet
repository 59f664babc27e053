// Carries out an edit's plan, on one chunk at a time and on the layout.

part of slices

// A plan was used on something that it wasn't made for. `chunk` holds the number of a chunk whose
// size is wrong, and `value_count` and `length` hold the numbers that the plan was made for.
pub type NotAsPlanned = chunk(Int) | value_count(Int) | length(Int)

NotAsPlanned is Shown {
  fn text(self) -> LogLine {
    match self {
      :chunk(chunk) => "chunk {chunk} isn't the size that the plan was made for"
      :value_count(count) => "the number of values isn't the {count} that was planned"
      :length(length) => "the layout's length isn't the {length} that the plan was made for"
    }
  }
}

// Carries out this part of an assignment on its chunk. Pass all of the edit's values, and it takes
// its own run. If the part keeps none of the old items, an empty list can stand in for them.
pub fn Part.assign<T: Copy>(self, edit items: List<T>, values: [T]) fails NotAsPlanned {
  from values

  @check(items.size, values.size)
  @write(edit items, values)
}

// Carries out this part of a deletion on its chunk. It's `assign` with no values, for any kind of
// item.
pub fn Part.delete<T>(self, edit items: List<T>) fails NotAsPlanned {
  @check(items.size, 0)
  if items.size == @old_size { @within.remove_from(edit items) }
}

// Going on with the wrong chunk or the wrong values would silently lose items.
fn Part.check(self, size: Length, value_count: Length) fails NotAsPlanned {
  if size != @old_size and not (size == 0 and @keeps_none()) { fail :chunk(@chunk) }
  if value_count != @value_count { fail :value_count(@value_count) }
}

fn Part.write<T: Copy>(self, edit items: List<T>, values: [T]) {
  from values

  run = values[@takes.first..@takes.first + @takes.count]
  if items.size != @old_size {
    // The chunk wasn't fetched, since the values are all that it will hold.
    items.extend(run)
    if @within.step < 0 { items.reverse() }
  } else if run.size == @within.count {
    @within.scatter(edit items, run)
  } else if run.is_empty() {
    @within.remove_from(edit items)
  } else {
    items.replace_range(@place, @place + @within.count, copy run)
  }
}

// Gives each chunk that the plan names its new size, so that the layout is ready for the next plan.
pub fn Chunks.update(edit self, plan: EditPlan) fails NotAsPlanned {
  if @length() != plan.old_length { fail :length(plan.old_length) }
  for part in plan.parts {
    is_created = part.chunk == 0 and part.old_size == 0 and @chunk_count() == 0
    if @size_of(part.chunk) != part.old_size and not is_created { fail :chunk(part.chunk) }
  }

  @resize(plan)
}

// Takes one pass, from the lowest chunk that's named, or none if no size changes.
fn Chunks.resize(edit self, plan: EditPlan) {
  if plan.parts.all(part => part.new_size == part.old_size) { return }
  if @starts.size == 1 { @starts.push(0) }
  var shift = 0, done = 0
  for chunk in plan.ascending(0).chunk..@starts.size - 1 {
    if done < plan.parts.size and plan.ascending(done).chunk == chunk {
      shift += plan.ascending(done).new_size - plan.ascending(done).old_size
      done += 1
    }

    @starts[chunk + 1] += shift
  }
}

// Returns the part that comes at this index when the lowest chunk is first.
fn EditPlan.ascending(self, index: Int) -> Part {
  @parts[if @step > 0 { index } else { @parts.size - 1 - index }]
}
