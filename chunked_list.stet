// Reads and edits a list whose chunks are in memory.

part of slices

// A list that's stored in chunks. Its edits keep the layout's sizes right.
//
// A user's release proves the claims below again for their kind of item, along with every claim
// that those proofs use. The prover can't compare items that hold a function, so each edit claims
// its sizes first, and proves them from sizes alone. The spec functions that say which items it
// leaves are `opaque`, which keeps them out of those proofs.
pub type ChunkedList<T> {
  pub readonly chunks: List<List<T>>,
  pub readonly layout: Chunks,
  // The most items that each chunk has held since it last gave back its spare room. A List doesn't
  // say how much room it has, but it makes at most twice what it needs.
  peaks: List<Length>,
}
  claim @layout.describes(@chunks)
  claim are_snug(@chunks, @peaks)

// A chunk may keep room for this many items, so that a small one isn't moved every few edits.
const small_peak = 16

// Takes the chunks, in order. A chunk may be empty.
pub fn ChunkedList.new(take chunks: List<List<T>>) -> ChunkedList<T> fails InvalidChunks {
  claim succeeds == are_valid((old chunks).map(chunk => chunk.size))
  claim if succeeds { identical(result.chunks, old chunks) }

  layout = Chunks(chunks.map(chunk => chunk.size))
  peaks = chunks.map(chunk => first_peak(chunk.size))
  ChunkedList { chunks, layout, peaks }
}

// Rounds up to a power of two. If a new chunk's peak were just its size, one that lost a few items
// and was put in a new list, over and over, would never give back its room.
fn first_peak(size: Size) -> Length {
  claim is_snug(size, result)

  if size == 0 { 0 } else { 1 << (size - 1).bit_width() }
}

// Makes a change to one chunk, and then gives back the room that it no longer needs. Every edit
// goes through here. It can't be a method, since the layout is out of date until the edit ends.
inline fn edit_chunk<T>(
  edit chunks: List<List<T>>,
  edit peaks: List<Length>,
  chunk: Int,
  change: fn(edit List<T>),
) {
  change(edit chunks[chunk])
  give_back_room(edit chunks[chunk], edit peaks[chunk])
}

// Giving back room moves every item, so it waits until half of them have gone, and costs no more
// than removing those did.
fn give_back_room<T>(edit items: List<T>, edit peak: Length) {
  claim items.size == old items.size and is_snug(items.size, peak)
  claim identical(items, old items)

  peak = max(peak, items.size)
  if peak > small_peak and 2 * items.size <= peak {
    items.shrink_to_fit()
    peak = items.size
  }
}

// The number of items in all the chunks.
pub fn ChunkedList.length(self) -> Length {
  claim result == joined(@chunks).size

  proof chunks_are_ranges(@layout, @chunks)
  @layout.length()
}

// Gives the chunks back without copying them.
pub fn ChunkedList.into_chunks(take self) -> List<List<T>> {
  claim identical(result, old @chunks)

  take @chunks
}

// Returns copies of the selected items, in the slice's order.
pub fn Slice.read_chunked<T: Copy>(self, list: ChunkedList<T>) -> List<T> {
  claim @resolve(list.length()).reads_as(joined(list.chunks), result)

  list.gather(@resolve(list.length()))
}

// Returns copies of the selected items, in the selection's order.
pub fn Selection.read_chunked<T: Copy>(self, list: ChunkedList<T>) -> List<T> fails OutOfRange {
  claim succeeds == @fits(list.length())
  claim if succeeds { @reads_as(joined(list.chunks), result) }
  claim if fails OutOfRange(failure) { @is_overrun(list.length(), failure) }

  @check_fits(list.length())
  list.gather(self)
}

fn ChunkedList.gather<T: Copy>(self, selection: Selection) -> List<T> {
  proved require selection.lies_within(@layout.start(@layout.count()))
  claim selection.reads_as(joined(@chunks), result)

  proof chunks_are_ranges(@layout, @chunks)
  pieces = @layout.split(selection)
  var answer = List<T>()
  for done, piece in pieces {
    invariant answer.size == filled(pieces, done)
    invariant every i in 0..answer.size {
      0 <= selection.position(i) < joined(@chunks).size
        and identical(answer[i], joined(@chunks)[selection.position(i)])
    }

    answer.append(piece.within.gather(@chunks[piece.chunk]))
  }

  answer
}

// Replaces the selected items with the values, as `Slice.assign` does on a plain list.
pub fn Slice.assign_chunked<T: Copy>(self, edit list: ChunkedList<T>, values: [T])
    fails WrongCount | TooLong {
  from values

  spec before = old list
  spec targets = @resolve(before.length())
  spec place = min(@walk(before.length(), 0), before.length())
  spec left = before.length() - targets.count

  claim (fails WrongCount(_)) == (@step != 1 and values.size != targets.count)
  claim (fails TooLong(_)) == (@step == 1 and left + values.size > max_length)
  claim if fails WrongCount { selected, given } {
    selected == targets.count and given == values.size
  }

  claim if fails TooLong { kept, given } { kept == left and given == values.size }
  claim if fails { identical(list, before) }
  claim if succeeds {
    targets.edits_as(place, joined(before.chunks), values, joined(list.chunks))
      and @plan_assign(before.layout, values.size)
        .edits_chunks_as(before.chunks, values, list.chunks)
  }

  plan = @plan_assign(list.layout, values.size)
  list.write(plan, values)
  proof plan_edits_whole_list(
    before.layout, plan, targets, place, before.chunks, values, list.chunks,
  )
}

// Replaces each selected item with the value at the same index. No chunk's size changes.
pub fn Selection.assign_chunked<T: Copy>(self, edit list: ChunkedList<T>, values: [T])
    fails OutOfRange | WrongCount {
  from values

  spec before = old list

  claim succeeds == (@fits(before.length()) and values.size == @count)
  claim (fails OutOfRange(_)) == not @fits(before.length())
  claim if fails OutOfRange(failure) { @is_overrun(before.length(), failure) }
  claim if fails WrongCount { selected, given } { selected == @count and given == values.size }
  claim if fails { identical(list, before) }
  claim if succeeds {
    @assigns_as(joined(before.chunks), values, joined(list.chunks))
      and @plan_assign(before.layout, values.size)
        .edits_chunks_as(before.chunks, values, list.chunks)
  }

  plan = @plan_assign(list.layout, values.size)
  list.write(plan, values)
  proof plan_edits_whole_list(before.layout, plan, self, @first, before.chunks, values, list.chunks)
}

fn ChunkedList.write<T: Copy>(edit self, plan: EditPlan, values: [T]) {
  from values

  proved require @layout.matches(plan)
    and every part in plan.parts { part.value_count == values.size }
  claim @layout.describes(@chunks) and are_snug(@chunks, @peaks)
  claim plan.edits_chunks_as(old @chunks, values, @chunks)

  // A plan may name a chunk that doesn't exist yet, as `editable_count` says.
  if plan.parts.first()?.chunk == @chunks.size {
    @chunks.push([])
    @peaks.push(0)
  }

  spec before = @chunks
  for done, part in plan.parts {
    invariant have_new_sizes(plan.parts[..done], before, @chunks)
    invariant are_carried_out(plan.parts[..done], before, values, @chunks)

    edit_chunk(edit @chunks, edit @peaks, part.chunk, (edit items) => {
      part.write(edit items, values)
    })
  }

  @layout.resize(plan)
}

// Removes the selected items. The others keep their order and their chunks.
pub fn Slice.delete_chunked<T>(self, edit list: ChunkedList<T>) {
  spec before = old list
  spec targets = @resolve(before.length())

  claim identical(joined(list.chunks), targets.unselected(joined(before.chunks)))
  claim @plan_delete(before.layout).edits_chunks_as(before.chunks, [], list.chunks)

  plan = @plan_delete(list.layout)
  list.remove(plan)
  proof plan_edits_whole_list(
    before.layout,
    plan,
    targets,
    targets.first,
    before.chunks,
    [],
    list.chunks,
  )
}

// Removes the selected items. The others keep their order and their chunks.
pub fn Selection.delete_chunked<T>(self, edit list: ChunkedList<T>) fails OutOfRange {
  spec before = old list

  claim succeeds == @fits(before.length())
  claim if fails OutOfRange(failure) { @is_overrun(before.length(), failure) }
  claim if fails { identical(list, before) }
  claim if succeeds {
    identical(joined(list.chunks), @unselected(joined(before.chunks)))
      and @plan_delete(before.layout).edits_chunks_as(before.chunks, [], list.chunks)
  }

  plan = @plan_delete(list.layout)
  list.remove(plan)
  proof plan_edits_whole_list(before.layout, plan, self, @first, before.chunks, [], list.chunks)
}

fn ChunkedList.remove(edit self, plan: EditPlan) {
  proved require @layout.matches(plan) and every part in plan.parts { part.value_count == 0 }
  claim @layout.describes(@chunks) and are_snug(@chunks, @peaks)
  claim plan.edits_chunks_as(old @chunks, [], @chunks)

  for done, part in plan.parts {
    invariant have_new_sizes(plan.parts[..done], old @chunks, @chunks)
    invariant are_carried_out(plan.parts[..done], old @chunks, [], @chunks)

    edit_chunk(edit @chunks, edit @peaks, part.chunk, (edit items) => part.remove(edit items))
  }

  @layout.resize(plan)
}

// Removes each item that any of the selections has. A plan is for one selection, so this has none.
fn ChunkedList.remove_selected(edit self, selections: [Selection]) {
  spec before = old self

  proved require all_lie_within(selections, @layout.start(@layout.count()))
  claim @layout.describes(@chunks) and are_snug(@chunks, @peaks)
  claim identical(joined(@chunks), left_by(selections, 0, joined(before.chunks)))
  claim before.layout.each_keeps_unselected(selections, before.chunks, @chunks)

  by_chunk = @layout.marks(selections)
  for chunk, marks in by_chunk {
    invariant are_snug(@chunks, @peaks)

    // The chunks that are done have lost their marked items, and the others are as they were.
    invariant @chunks.size == before.chunks.size and every i, items in before.chunks {
      if by_chunk.has(i) and not _rest.has(i) {
        @chunks[i].size <= items.size
      } else {
        @chunks[i].size == items.size
      }
    }

    invariant every i, items in before.chunks {
      keeps_just_unmarked(if _rest.has(i) { none } else { by_chunk.get(i) }, items, @chunks[i])
    }

    edit_chunk(edit @chunks, edit @peaks, chunk, (edit items) => marks.remove_from(edit items))
  }

  if by_chunk.keys().min() is some(lowest) { @layout.measure(@chunks, lowest) }
  prove every i, items in before.chunks {
    identical(@chunks[i], left_by(selections, before.layout.start(i), items))
  } by {
    if by_chunk.get(i) is some(marks) {
      marks_agree(marks, items.size, selections, before.layout.start(i), items)
    } else {
      none_selected(selections, before.layout.start(i), items)
    }
  }

  proof deletes_many_up_to(before.layout, selections, before.chunks, @chunks, @chunks.size)
}

// The plain list that the chunks hold.
pub spec fn joined<T: Exact>(chunks: [List<T>]) -> [T] {
  if chunks.is_empty() { return [] }
  last = chunks.size - 1
  joined(chunks[..last]) + chunks[last]
}

// The layout has the true size of each chunk.
pub spec fn Chunks.describes<T: Exact>(self, chunks: [List<T>]) -> Bool {
  @count() == chunks.size and every chunk, items in chunks { items.size == @size(chunk) }
}

spec fn are_snug<T: Exact>(chunks: [List<T>], peaks: [Length]) -> Bool {
  peaks.size == chunks.size and every chunk, items in chunks { is_snug(items.size, peaks[chunk]) }
}

// A chunk still has over half of its peak, unless that was small.
spec fn is_snug(size: Int, peak: Int) -> Bool {
  size <= peak and (peak < 2 * size or peak <= small_peak)
}

// `after` is the chunks once the plan has been carried out.
pub spec fn EditPlan.edits_chunks_as<T: Exact>(
  self,
  before: [List<T>],
  values: [T],
  after: [List<T>],
) -> Bool {
  are_carried_out(
    @parts,
    if @count_after(before.size) > before.size { [[]] } else { before },
    values,
    after,
  )
}

// The chunks that the parts name have their new sizes, and the others have their old ones.
spec fn have_new_sizes<T: Exact>(parts: [Part], before: [List<T>], after: [List<T>]) -> Bool {
  after.size == before.size
    and (every part in parts {
      part.chunk < after.size and after[part.chunk].size == part.new_size
    })
    and every chunk in 0..before.size {
      (any part in parts { part.chunk == chunk }) or after[chunk].size == before[chunk].size
    }
}

// Each of the parts has been carried out on its chunk, and no other chunk has changed.
pub spec fn are_carried_out<T: Exact>(
  parts: [Part],
  before: [List<T>],
  values: [T],
  after: [List<T>],
) -> Bool {
  opaque

  after.size == before.size
    and (every part in parts {
      part.chunk < before.size
        and part.edits_chunk_as(before[part.chunk], values, after[part.chunk])
    })
    and every chunk in 0..before.size {
      (any part in parts { part.chunk == chunk }) or identical(after[chunk], before[chunk])
    }
}
