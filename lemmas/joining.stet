// Shows that editing each chunk by a plan edits the whole list.

part of slices

// However its parts are ordered, a plan that's been carried out has made the plain list's edit.
pub proof fn plan_edits_whole_list<T: Exact>(
  layout: Chunks,
  plan: EditPlan,
  selection: Selection,
  place: Int,
  before: [List<T>],
  values: [T],
  after: [List<T>],
) {
  require layout.describes(before), layout.is_plan(plan, selection, place, values.size)
  require plan.edits_chunks_as(before, values, after)
  claim selection.edits_as(place, joined(before), values, joined(after))

  (items, edited) = (joined(before), joined(after))
  chunks_are_ranges(layout, before)
  if before.is_empty() {
    // With no chunks, the values are all that there is afterward.
    prove identical(edited, values)
  } else if values.size == 0 {
    deletes_up_to(layout, plan, selection, place, before, values, after, before.size)
  } else if values.size == selection.count {
    replaces_whole_list(layout, plan, selection, place, before, values, after)
  } else {
    splices_up_to(layout, plan, selection, place, before, values, after, before.size)
  }

  forms_agree(selection, place, items, values, edited)
}

// Each chunk is the range of the whole list that the layout says it is.
proof fn chunks_are_ranges<T: Exact>(layout: Chunks, chunks: [List<T>]) {
  require layout.describes(chunks)
  claim joined(chunks).size == layout.start(layout.count())
  claim every chunk, items in chunks {
    identical(items, joined(chunks)[layout.start(chunk)..layout.start(chunk + 1)])
  }

  ranges_up_to(layout, chunks, chunks.size)
}

proof fn ranges_up_to<T: Exact>(layout: Chunks, chunks: [List<T>], count: Int) {
  require layout.describes(chunks), 0 <= count <= chunks.size
  claim joined(chunks[..count]).size == layout.start(count)
  claim every chunk in 0..count {
    identical(chunks[chunk], joined(chunks[..count])[layout.start(chunk)..layout.start(chunk + 1)])
  }

  decreases count

  if count > 0 { ranges_up_to(layout, chunks, count - 1) }
}

// A part's positions are the selected ones that lie in its chunk.
proof fn part_selects(layout: Chunks, part: Part, selection: Selection, value_count: Int) {
  require layout.is_replacement(part, selection, value_count), layout.has_chunk_of(part)
  claim every at in 0..part.old_size {
    part.within.selects(at) == selection.selects(layout.start(part.chunk) + at)
  }
}

// A chunk that the plan doesn't name holds no selected position.
proof fn unnamed_selects_none(
  layout: Chunks,
  plan: EditPlan,
  selection: Selection,
  place: Int,
  value_count: Int,
  chunk: Int,
) {
  require layout.is_plan(plan, selection, place, value_count)
  require 0 <= chunk < layout.count(), not plan.names(chunk)
  claim every at in layout.start(chunk)..layout.start(chunk + 1) { not selection.selects(at) }
}

// A deletion's first `count` chunks hold what it leaves of their items.
proof fn deletes_up_to<T: Exact>(
  layout: Chunks,
  plan: EditPlan,
  selection: Selection,
  place: Int,
  before: [List<T>],
  values: [T],
  after: [List<T>],
  count: Int,
) {
  require layout.describes(before), layout.is_plan(plan, selection, place, values.size)
  require are_carried_out(plan.parts, before, values, after),
    values.size == 0,
    0 <= count <= before.size
  claim identical(joined(after[..count]), selection.unselected(joined(before[..count])))
  decreases count

  if count == 0 { return }
  chunk = count - 1
  deletes_up_to(layout, plan, selection, place, before, values, after, chunk)
  ranges_up_to(layout, before, chunk)
  if plan.parts.first_where(part => part.chunk == chunk) is some(part) {
    part_selects(layout, part, selection, 0)
    unselected_joins(selection, part.within, joined(before[..chunk]), before[chunk])
  } else {
    unnamed_selects_none(layout, plan, selection, place, 0, chunk)
    none_selected_before(Selection.empty(), before[chunk], before[chunk].size)
    unselected_joins(selection, Selection.empty(), joined(before[..chunk]), before[chunk])
  }
}

// If `within` selects from `back` what the selection does once `front` is before it, the two can be
// deleted from separately.
proof fn unselected_joins<T: Exact>(
  selection: Selection,
  within: Selection,
  front: [T],
  back: [T],
) {
  require every at in 0..back.size { within.selects(at) == selection.selects(front.size + at) }
  claim identical(
    selection.unselected(front + back),
    selection.unselected(front) + within.unselected(back),
  )
  decreases back.size

  if back.size > 0 {
    unselected_joins(selection, within, front, back[..back.size - 1])
  }
}

// With a value for each position, no chunk moves, so each item can be followed on its own.
proof fn replaces_whole_list<T: Exact>(
  layout: Chunks,
  plan: EditPlan,
  selection: Selection,
  place: Int,
  before: [List<T>],
  values: [T],
  after: [List<T>],
) {
  require layout.describes(before), layout.is_plan(plan, selection, place, values.size)
  require are_carried_out(plan.parts, before, values, after), values.size == selection.count
  claim selection.assigns_as(joined(before), values, joined(after))

  (items, edited) = (joined(before), joined(after))
  prove every part in plan.parts { part.takes.count == part.within.count }
  chunks_are_ranges(layout, before)
  chunks_are_ranges(layout, after)
  prove every index in 0..selection.count {
    0 <= selection.position(index) < edited.size
      and identical(values[index], edited[selection.position(index)])
  } by {
    if plan.parts.first_where(part => layout.holds(part.chunk, selection.position(index)))
        is some(part) {
      at = part.within.position(index - part.offset)
      prove layout.start(part.chunk) + at == selection.position(index)
      prove identical(after[part.chunk][at], values[index])
    }
  }

  prove every at in 0..edited.size {
    selection.selects(at) or identical(edited[at], items[at])
  } by {
    chunk = holder(layout, at, layout.count())
    if plan.parts.first_where(part => part.chunk == chunk) is some(part) {
      part_selects(layout, part, selection, values.size)
    }
  }
}

// Which of the first `count` chunks holds a position.
spec fn holder(layout: Chunks, position: Int, count: Int) -> Int {
  require 0 <= count <= layout.count(), 0 <= position < layout.start(count)
  claim layout.holds(result, position)
  decreases count

  if position >= layout.start(count - 1) { count - 1 } else { holder(layout, position, count - 1) }
}

// A splice's first `count` chunks hold what it makes of their items.
proof fn splices_up_to<T: Exact>(
  layout: Chunks,
  plan: EditPlan,
  selection: Selection,
  place: Int,
  before: [List<T>],
  values: [T],
  after: [List<T>],
  count: Int,
) {
  require layout.describes(before), layout.is_plan(plan, selection, place, values.size)
  require are_carried_out(plan.parts, before, values, after), 0 <= count <= before.size
  require values.size > 0, selection.is_run(layout.start(layout.count()), place)
  claim identical(
    joined(after[..count]),
    if count == 0 {
      []
    } else {
      spliced(joined(before[..count]), place, selection.count, values)
    },
  )
  decreases count

  if count == 0 { return }
  chunk = count - 1
  splices_up_to(layout, plan, selection, place, before, values, after, chunk)
  ranges_up_to(layout, before, chunk)
  (start, end) = (layout.start(chunk), layout.start(count))
  prove identical(joined(before[..count]), joined(before[..chunk]) + before[chunk])
  prove identical(joined(after[..count]), joined(after[..chunk]) + after[chunk])
  if plan.parts.first_where(part => part.chunk == chunk) is some(part) {
    part_is_run(layout, part, selection, place, values.size)
    prove identical(
      after[chunk],
      before[chunk][..part.place]
        + values[part.takes.first..part.takes.first + part.takes.count]
        + before[chunk][part.place + part.within.count..],
    )
  } else {
    unnamed_selects_none(layout, plan, selection, place, values.size, chunk)
    prove max(start, place) >= min(end, place + selection.count)
  }
}

// What a splice makes of the front of a list, which may end before the replaced run does.
spec fn spliced<T: Exact>(front: [T], place: Int, count: Int, values: [T]) -> [T] {
  require place >= 0, count >= 0

  if front.size >= place + count {
    front[..place] + values + front[place + count..]
  } else if front.size > place {
    front[..place] + values[..min(front.size - place, values.size)]
  } else {
    front
  }
}

// A part of a run is the run's overlap with its chunk.
proof fn part_is_run(
  layout: Chunks,
  part: Part,
  selection: Selection,
  place: Int,
  value_count: Int,
) {
  require selection.is_run(layout.start(layout.count()), place),
    layout.has_chunk_of(part),
    part.chunk < layout.count()
  require if selection.count == 0 {
    layout.is_insertion(part, place, value_count)
  } else {
    layout.is_replacement(part, selection, value_count)
  }

  claim part.within.is_run(part.old_size, part.place)
  claim layout.start(part.chunk) + part.place == max(place, layout.start(part.chunk))
  claim layout.start(part.chunk) + part.place + part.within.count
    == min(place + selection.count, layout.start(part.chunk + 1))
  claim if selection.count > 0 { place + part.offset == layout.start(part.chunk) + part.place }

  if selection.count == 0 { return }
  prove part.offset == 0 or not layout.holds(part.chunk, selection.position(part.offset - 1))
}
