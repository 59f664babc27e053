// Deletes several slices in one call. It marks every selected item before it moves any, so the
// slices may overlap or interleave, and their order doesn't matter.

part of slices

// Removes each item that any of the slices selects in the list as it is now.
pub fn Slice.delete_many<T>(slices: [Slice], edit items: List<T>) {
  spec targets = slices.map(slice => slice.resolve(old items.size))

  claim identical(items, left_by(targets, 0, old items))

  remove_many(resolve_each(slices, items.size), edit items)
}

// Removes each item that any of the selections has. If some don't fit, it fails as the first of
// those would alone.
pub fn Selection.delete_many<T>(selections: [Selection], edit items: List<T>) fails OutOfRange {
  claim succeeds == all_lie_within(selections, old items.size)
  claim if fails OutOfRange(failure) { is_first_overrun(selections, old items.size, failure) }
  claim identical(items, if succeeds { left_by(selections, 0, old items) } else { old items })

  check_all_fit(selections, items.size)
  remove_many(selections, edit items)
}

// Works as `delete_many` does on a plain list. The items that stay keep their chunks.
pub fn Slice.delete_many_chunked<T>(slices: [Slice], edit list: ChunkedList<T>) {
  spec before = old list
  spec targets = slices.map(slice => slice.resolve(before.length()))

  claim identical(joined(list.chunks), left_by(targets, 0, joined(before.chunks)))
  claim before.layout.leaves(targets, before.chunks, list.chunks)

  list.remove_many(resolve_each(slices, list.length()))
}

// Works as `delete_many` does on a plain list. The items that stay keep their chunks.
pub fn Selection.delete_many_chunked<T>(selections: [Selection], edit list: ChunkedList<T>)
    fails OutOfRange {
  spec before = old list

  claim succeeds == all_lie_within(selections, before.length())
  claim if fails OutOfRange(failure) { is_first_overrun(selections, before.length(), failure) }
  claim if fails { identical(list, before) }
  claim if succeeds {
    identical(joined(list.chunks), left_by(selections, 0, joined(before.chunks)))
      and before.layout.leaves(selections, before.chunks, list.chunks)
  }

  check_all_fit(selections, list.length())
  list.remove_many(selections)
}

fn resolve_each(slices: [Slice], length: Length) -> List<Selection> {
  slices.map(slice => slice.resolve(length))
}

fn check_all_fit(selections: [Selection], length: Length) fails OutOfRange {
  claim succeeds == all_lie_within(selections, length)
  claim if fails OutOfRange(failure) { is_first_overrun(selections, length, failure) }

  for selection in selections { selection.check_fits(length) }
}

fn remove_many<T>(selections: [Selection], edit items: List<T>) {
  proved require all_lie_within(selections, items.size)
  claim identical(items, left_by(selections, 0, old items))

  runs = merged(selections)
  proof runs_fit(selections, runs, items.size)
  var marks = Marks {}
  for done, run in runs {
    invariant every at in 0..items.size {
      marks.has(items.size, at) == any_selects(runs[..done], at)
    }

    marks.add(run, items.size)
  }

  proof marks_agree(marks, items.size, selections, 0, items)
  marks.remove_from(edit items)
}

fn ChunkedList.remove_many(edit self, selections: [Selection]) {
  spec before = old self

  proved require all_lie_within(selections, @layout.start(@layout.count()))
  claim @layout.describes(@chunks) and are_snug(@chunks, @peaks)
  claim identical(joined(@chunks), left_by(selections, 0, joined(before.chunks)))
  claim before.layout.leaves(selections, before.chunks, @chunks)

  by_chunk = @layout.marks(selections)
  for chunk, marks in by_chunk {
    invariant are_snug(@chunks, @peaks)

    // The chunks that are done have lost their marked items, and the others are as they were.
    invariant @chunks.size == before.chunks.size and every i, items in before.chunks {
      if by_chunk.has(i) and not _rest.has(i) {
        @chunks[i].size <= items.size
      } else {
        @chunks[i].size == items.size
      }
    }

    invariant every i, items in before.chunks {
      is_left(if _rest.has(i) { none } else { by_chunk.get(i) }, items, @chunks[i])
    }

    marks.remove_from(edit @chunks[chunk])
    give_back_room(edit @chunks[chunk], edit @peaks[chunk])
  }

  if by_chunk.keys().min() is some(lowest) { @layout.measure(@chunks, lowest) }
  prove every i, items in before.chunks {
    identical(@chunks[i], left_by(selections, before.layout.start(i), items))
  } by {
    if by_chunk.get(i) is some(marks) {
      marks_agree(marks, items.size, selections, before.layout.start(i), items)
    } else {
      none_selected(selections, before.layout.start(i), items)
    }
  }

  proof leaves_up_to(before.layout, selections, before.chunks, @chunks, @chunks.size)
}

// Returns the marks for each chunk that holds a selected item, by the chunk's number.
fn Chunks.marks(self, selections: [Selection]) -> Map<Int, Marks> {
  proved require all_lie_within(selections, @start(@count()))
  claim @can_hold(result)
  claim every chunk in 0..@count() {
    every at in 0..@size(chunk) {
      @is_marked(result, chunk, at) == any_selects(selections, @start(chunk) + at)
    }
  }

  runs = merged(selections)
  proof runs_fit(selections, runs, @start(@count()))
  var by_chunk = Map<Int, Marks>()
  for done, run in runs {
    invariant every chunk in 0..@count() {
      every at in 0..@size(chunk) {
        @is_marked(by_chunk, chunk, at) == any_selects(runs[..done], @start(chunk) + at)
      }
    }

    @mark(run, edit by_chunk)
  }

  by_chunk
}

// Marks the selection's items in the chunks that hold them.
fn Chunks.mark(self, selection: Selection, edit by_chunk: Map<Int, Marks>) {
  proved require selection.lies_within(@start(@count())) and @can_hold(by_chunk)
  claim @can_hold(by_chunk)
  claim every chunk in 0..@count() {
    every at in 0..@size(chunk) {
      @is_marked(by_chunk, chunk, at)
        == (@is_marked(old by_chunk, chunk, at) or selection.selects(@start(chunk) + at))
    }
  }

  pieces = @split(selection)
  proof pieces_select(self, pieces, selection)
  for done, piece in pieces {
    invariant @can_hold(by_chunk)
    invariant every chunk in 0..@count() {
      every at in 0..@size(chunk) {
        @is_marked(by_chunk, chunk, at)
          == (@is_marked(old by_chunk, chunk, at) or some_piece_selects(pieces[..done], chunk, at))
      }
    }

    size = @items_in(piece.chunk)
    by_chunk.get_or_insert(piece.chunk, Marks {}).add(piece.within, size)
  }
}

// Returns selections that have the same positions between them, and aren't empty. Those with the
// same stride that overlap become one, or each would be walked through, however many there were.
fn merged(selections: [Selection]) -> List<Selection> {
  claim every run in result { run.count > 0 }
  claim every position: Int {
    any_selects(result, position) == any_selects(selections, position)
  }

  var sorted = selections.filter(each => each.count > 0).map(each => each.ascending())

  // This order makes neighbors of those that can be joined.
  sorted.sort_by(each => (each.step, each.first % each.step, each.first))
  var runs = List<Selection>()
  for done, next in sorted {
    invariant every position: Int {
      any_selects(runs, position) == any_selects(sorted[..done], position)
    }

    if runs.last()?.extended_by(next) is some(both) {
      runs[runs.size - 1] = both
    } else {
      runs.push(next)
    }
  }

  runs
}

// Returns the positions of both, if `next` begins at one of these and has the same step.
fn Selection.extended_by(self, next: Selection) -> Selection? {
  proved require @step > 0 and next.count > 0
  claim if result is some(both) {
    both.count > 0 and both.step > 0 and every position: Int {
      both.selects(position) == (@selects(position) or next.selects(position))
    }
  }

  if next.step != @step { return none }
  index = try @find(next.first)
  prove every i in 0..next.count { next.position(i) == @position(index + i) }
  prove every i in index..index + next.count { @position(i) == next.position(i - index) }
  Selection.of(@first, @step, max(@count, index + next.count))
}

// Which items of a list are to be deleted. The flags run backward from its last item to its lowest
// marked one, so the items that won't move cost nothing.
type Marks { from_end: List<Bool> = [] }

// Marks the selected items of a list of this length. There has to be at least one.
fn Marks.add(edit self, selection: Selection, length: Length) {
  proved require selection.count > 0 and selection.lies_within(length) and @from_end.size <= length
  claim @from_end.size <= length
  claim every at in 0..length {
    @has(length, at) == ((old self).has(length, at) or selection.selects(at))
  }

  @from_end.grow_to(length - selection.ascending().first, false)
  for index in 0..selection.count { @from_end[length - 1 - selection.at(index)] = true }
}

// Takes one pass, in which swapping carries the marked items to the end, so none is copied.
fn Marks.remove_from<T>(self, edit items: List<T>) {
  proved require @from_end.size <= items.size
  claim items.size <= old items.size
  claim identical(items, @unmarked(old items.size, old items))

  proof none_marked_before(self, items, items.size - @from_end.size)
  var removed = 0
  for at in items.size - @from_end.size..items.size {
    invariant items.size == old items.size and 0 <= removed <= at

    // The items that stay are gathered at the front, and those from `at` on haven't moved.
    invariant identical(items[..at - removed], @unmarked(items.size, (old items)[..at]))
    invariant every i in at..items.size { identical(items[i], (old items)[i]) }

    if @from_end[items.size - 1 - at] { removed += 1 } else { items.swap(at - removed, at) }
  }

  items.truncate(items.size - removed)
}

// Whether at least one of the selections has this position.
pub spec fn any_selects(selections: [Selection], position: Int) -> Bool {
  any selection in selections { selection.selects(position) }
}

pub spec fn all_lie_within(selections: [Selection], length: Int) -> Bool {
  every selection in selections { selection.lies_within(length) }
}

// The failure is about a selection that doesn't fit, and all those before it do.
pub spec fn is_first_overrun(selections: [Selection], length: Int, failure: OutOfRange) -> Bool {
  any i in 0..selections.size {
    selections[i].is_overrun(length, failure) and all_lie_within(selections[..i], length)
  }
}

// The items that none of the selections has, in order. The first item is at position `start`.
pub spec fn left_by<T: Exact>(selections: [Selection], start: Int, items: [T]) -> [T] {
  if items.is_empty() { return [] }
  last = items.size - 1
  left_by(selections, start, items[..last])
    + if any_selects(selections, start + last) { [] } else { [items[last]] }
}

// Each chunk in `after` has what the selections leave of its own items.
pub spec fn Chunks.leaves<T: Exact>(
  self,
  selections: [Selection],
  before: [List<T>],
  after: [List<T>],
) -> Bool {
  before.size == @count() and after.size == @count() and every chunk, items in before {
    identical(after[chunk], left_by(selections, @start(chunk), items))
  }
}

// The marks are all for chunks that exist and aren't empty, and for items that those have.
spec fn Chunks.can_hold(self, by_chunk: Map<Int, Marks>) -> Bool {
  every chunk, marks in by_chunk {
    0 <= chunk < @count() and @size(chunk) > 0 and marks.from_end.size <= @size(chunk)
  }
}

spec fn Chunks.is_marked(self, by_chunk: Map<Int, Marks>, chunk: Int, at: Int) -> Bool {
  require 0 <= chunk < @count()

  by_chunk.get(chunk) is some(marks) and marks.has(@size(chunk), at)
}

// Whether this position is marked in a list of this length.
spec fn Marks.has(self, length: Int, position: Int) -> Bool {
  0 <= length - 1 - position < @from_end.size and @from_end[length - 1 - position]
}

// The items that aren't marked, among the first few of a list of this length.
spec fn Marks.unmarked<T: Exact>(self, length: Int, front: [T]) -> [T] {
  if front.is_empty() { return [] }
  last = front.size - 1
  @unmarked(length, front[..last]) + if @has(length, last) { [] } else { [front[last]] }
}

// `after` is what the marks leave of a chunk, or all of it if there are none.
spec fn is_left<T: Exact>(marks: Marks?, before: [T], after: [T]) -> Bool {
  opaque

  identical(after, if marks is some(each) { each.unmarked(before.size, before) } else { before })
}
