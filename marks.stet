// Marks the items that several selections have, in a plain list or by chunk, and removes them.

part of slices

// Which items of a list are to be deleted. The flags run backward from its last item to its lowest
// marked one, so the items that won't move cost nothing.
type Marks { from_end: List<Bool> = [] }

// Converts a position in a list of this length to the index of its flag, or an index back.
inline fn mirrored(index: Int, length: Length) -> Int {
  proved require -1 <= index < length

  length - 1 - index
}

// Marks the selected items of a list of this length. There has to be at least one.
fn Marks.add(edit self, selection: Selection, length: Length) {
  proved require selection.count > 0 and selection.lies_within(length) and @from_end.size <= length
  claim @from_end.size <= length
  claim every at in 0..length {
    @has(length, at) == ((old self).has(length, at) or selection.selects(at))
  }

  @from_end.grow_to(mirrored(selection.ascending().first, length) + 1, false)
  for index in 0..selection.count { @from_end[mirrored(selection.at(index), length)] = true }
}

// Takes one pass, in which swapping carries the marked items to the end, so none is copied.
fn Marks.remove_from<T>(self, edit items: List<T>) {
  proved require @from_end.size <= items.size
  claim items.size <= old items.size
  claim identical(items, @unmarked(old items.size, old items))

  lowest = mirrored(@from_end.size - 1, items.size)
  proof none_marked_before(self, items, lowest)
  var removed = 0
  for at in lowest..items.size {
    // The sizes are stated apart, so that they don't rest on the invariants about items.
    invariant items.size == old items.size and 0 <= removed <= at

    // The items that stay are gathered at the front, and those from `at` on haven't moved.
    invariant identical(items[..at - removed], @unmarked(items.size, (old items)[..at]))
    invariant every i in at..items.size { identical(items[i], (old items)[i]) }

    if @from_end[mirrored(at, items.size)] { removed += 1 } else { items.swap(at - removed, at) }
  }

  items.truncate(items.size - removed)
}

// Returns the marks for the selected items of a list of this length.
fn Marks.of(selections: [Selection], length: Length) -> Marks {
  proved require all_lie_within(selections, length)
  claim result.from_end.size <= length
  claim every at in 0..length { result.has(length, at) == any_selects(selections, at) }

  fewer = merged(selections)
  proof merged_fit(selections, fewer, length)
  var marks = Marks {}
  for done, selection in fewer {
    invariant every at in 0..length { marks.has(length, at) == any_selects(fewer[..done], at) }

    marks.add(selection, length)
  }

  marks
}

// Returns the marks for each chunk that holds a selected item, by the chunk's number.
fn Chunks.marks(self, selections: [Selection]) -> Map<Int, Marks> {
  proved require all_lie_within(selections, @start(@count()))
  claim @has_marked_items(result)
  claim every chunk in 0..@count() {
    every at in 0..@size(chunk) {
      @is_marked(result, chunk, at) == any_selects(selections, @start(chunk) + at)
    }
  }

  fewer = merged(selections)
  proof merged_fit(selections, fewer, @start(@count()))
  var by_chunk = Map<Int, Marks>()
  for done, selection in fewer {
    invariant every chunk in 0..@count() {
      every at in 0..@size(chunk) {
        @is_marked(by_chunk, chunk, at) == any_selects(fewer[..done], @start(chunk) + at)
      }
    }

    @mark(selection, edit by_chunk)
  }

  by_chunk
}

// Marks the selection's items in the chunks that hold them.
fn Chunks.mark(self, selection: Selection, edit by_chunk: Map<Int, Marks>) {
  proved require selection.lies_within(@start(@count())) and @has_marked_items(by_chunk)
  claim @has_marked_items(by_chunk)
  claim every chunk in 0..@count() {
    every at in 0..@size(chunk) {
      @is_marked(by_chunk, chunk, at)
        == (@is_marked(old by_chunk, chunk, at) or selection.selects(@start(chunk) + at))
    }
  }

  pieces = @split(selection)
  proof pieces_select(self, pieces, selection)
  for done, piece in pieces {
    invariant @has_marked_items(by_chunk)
    invariant every chunk in 0..@count() {
      every at in 0..@size(chunk) {
        @is_marked(by_chunk, chunk, at)
          == (@is_marked(old by_chunk, chunk, at) or some_piece_selects(pieces[..done], chunk, at))
      }
    }

    size = @items_in(piece.chunk)
    by_chunk.get_or_insert(piece.chunk, Marks {}).add(piece.within, size)
  }
}

// The marks are all for chunks that exist and aren't empty, and for items that those have.
spec fn Chunks.has_marked_items(self, by_chunk: Map<Int, Marks>) -> Bool {
  every chunk, marks in by_chunk {
    0 <= chunk < @count() and @size(chunk) > 0 and marks.from_end.size <= @size(chunk)
  }
}

spec fn Chunks.is_marked(self, by_chunk: Map<Int, Marks>, chunk: Int, at: Int) -> Bool {
  require 0 <= chunk < @count()

  by_chunk.get(chunk) is some(marks) and marks.has(@size(chunk), at)
}

// Whether this position is marked in a list of this length. It doesn't use `mirrored`, which it
// checks.
spec fn Marks.has(self, length: Int, position: Int) -> Bool {
  0 <= length - 1 - position < @from_end.size and @from_end[length - 1 - position]
}

// The items that aren't marked, among the first few of a list of this length.
spec fn Marks.unmarked<T: Exact>(self, length: Int, front: [T]) -> [T] {
  if front.is_empty() { return [] }
  last = front.size - 1
  @unmarked(length, front[..last]) + if @has(length, last) { [] } else { [front[last]] }
}

// `after` is what the marks leave of a chunk, or all of it if there are none.
spec fn keeps_just_unmarked<T: Exact>(marks: Marks?, before: [T], after: [T]) -> Bool {
  opaque

  identical(after, if marks is some(each) { each.unmarked(before.size, before) } else { before })
}
