// Splits a selection across the chunks that a list is stored in.

part of slices

// A layout, which says how a list is divided into chunks. Build it once, and use it for any number
// of plans.
pub type Chunks {
  // The first position of each chunk up to the one with the last item, and then the list's length.
  // Stopping there means that no edit has to pass over the empty chunks at the end.
  starts: List<Length>,
  // The number of chunks, including those empty ones.
  total_chunks: Size,
}
  claim 0 < @starts.size <= @total_chunks + 1 and @starts[0] == 0
  claim every j in 0..@starts.size {
    every i in 0..j { @starts[i] <= @starts[j] }
  }

  // The last chunk that's listed isn't empty.
  claim @starts.size == 1 or @starts[@starts.size - 2] < @starts[@starts.size - 1]

// `negative_size` holds the chunk's number.
pub type InvalidChunks = negative_size(Int) | too_long

InvalidChunks is Shown {
  fn text(self) -> LogLine {
    match self {
      :negative_size(chunk) => "chunk {chunk} has a negative size"
      :too_long => "the chunks' total size doesn't fit in an Int"
    }
  }
}

// What one chunk adds to the answer: its items at `within`, which go from index `offset` on.
// `within` counts from the start of the chunk, and is never empty.
pub data Piece { chunk: Size, within: Selection, offset: Length }

// Takes the size of each chunk, in order. A chunk may be empty.
pub fn Chunks.new(sizes: [Int]) -> Chunks fails InvalidChunks {
  claim succeeds == are_valid(sizes)
  claim if succeeds {
    result.count() == sizes.size
      and every i in 0..=sizes.size { result.start(i) == sizes[..i].sum() }
  }

  // The failure is about the first chunk that's wrong.
  claim if fails :negative_size(chunk) { is_first_invalid(sizes, chunk) and sizes[chunk] < 0 }
  claim if fails :too_long {
    any chunk in 0..sizes.size { is_first_invalid(sizes, chunk) and sizes[chunk] >= 0 }
  }

  var starts: List<Length> = [0], total: Length = 0
  for chunk, size in sizes {
    if size < 0 { fail :negative_size(chunk) }
    total = total.checked_add(size) else fail :too_long
    starts.push(total)
  }

  drop_empty_end(edit starts)
  Chunks { starts, total_chunks: sizes.size }
}

// The number of items in all the chunks, which is the length to resolve a slice against.
pub fn Chunks.length(self) -> Length {
  claim result == @start(@count())

  @starts[@starts.size - 1]
}

// The number of chunks, including the empty ones.
pub fn Chunks.chunk_count(self) -> Size {
  claim result == @count()

  @total_chunks
}

// Returns the number of items in a chunk, or none if there's no such chunk.
pub fn Chunks.size_of(self, chunk: Int) -> Length? {
  claim (result is not none) == (0 <= chunk < @count())
  claim if result is some(size) { size == @size(chunk) }

  if 0 <= chunk < @chunk_count() { @items_in(chunk) } else { none }
}

// The number of items in a chunk, for callers that don't need to test whether it exists. One that
// doesn't exist yet has none.
fn Chunks.items_in(self, chunk: Size) -> Length {
  claim result == if chunk < @count() { @size(chunk) } else { 0 }

  if chunk + 1 < @starts.size { @starts[chunk + 1] - @starts[chunk] } else { 0 }
}

// Whether an edit may name this chunk. With no chunks, its values need somewhere to go, so it may
// name chunk 0, which is empty until resizing it creates it.
fn Chunks.can_edit(self, chunk: Size) -> Bool { chunk < @total_chunks or chunk == 0 }

// Lists each chunk's size, which is what `Chunks.new` takes.
pub fn Chunks.sizes(self) -> List<Int> {
  claim result.size == @count()
  claim every chunk, size in result { size == @size(chunk) }

  List.filled_by(@chunk_count(), chunk => @items_in(chunk))
}

// Returns a piece for each chunk that holds a selected item, in the selection's order. It searches
// for each of those chunks, so it visits neither the others nor the items.
pub fn Chunks.plan(self, selection: Selection) -> List<Piece> fails OutOfRange {
  claim terminates
  claim succeeds == selection.fits(@length())
  claim if fails OutOfRange(failure) { selection.is_overrun(@length(), failure) }
  claim if succeeds {
    (every piece in result { @is_part(piece, selection) })
      and fills(result, selection.count)
      and follows_chunks(result, selection.step)
  }

  selection.check_fits(@length())
  @split(selection)
}

fn Chunks.split(self, selection: Selection) -> List<Piece> {
  proved require selection.lies_within(@start(@count()))
  claim every piece in result { @is_part(piece, selection) }
  claim fills(result, selection.count) and follows_chunks(result, selection.step)

  var pieces = List<Piece>(), offset: Length = 0
  while offset < selection.count {
    // The pieces so far are a plan for the first `offset` items, and the rest lie in other chunks.
    invariant fills(pieces, offset) and every piece in pieces { @is_part(piece, selection) }
    invariant if offset < selection.count {
      every piece in pieces { @is_past(piece.chunk, selection, offset) }
    }

    decreases selection.count - offset

    piece = @piece_from(selection, offset)
    offset += piece.within.count
    pieces.push(piece)
  }

  pieces
}

// Returns the piece that starts at this index, and runs until the selection leaves its chunk.
fn Chunks.piece_from(self, selection: Selection, offset: Length) -> Piece {
  proved require selection.lies_within(@start(@count())) and offset < selection.count
  claim result.offset == offset and @is_part(result, selection)
  claim @start(result.chunk) <= selection.position(offset) < @start(result.chunk + 1)
  claim if offset + result.within.count < selection.count {
    @is_past(result.chunk, selection, offset + result.within.count)
  }

  position = selection.at(offset)
  chunk = @holder_of(position)
  first = position - @starts[chunk]
  room = if selection.step > 0 { @starts[chunk + 1] - 1 - position } else { first }
  count = min(room / selection.step.abs() + 1, selection.count - offset)
  Piece { chunk, within: Selection.of(first, selection.step, count), offset }
}

// Returns the chunk that holds the item at this position.
fn Chunks.holder_of(self, position: Length) -> Size {
  proved require position < @start(@count())
  claim result < @count() and @start(result) <= position < @start(result + 1)

  @starts.partition_point(start => start <= position) - 1
}

// Returns the chunk that values inserted at this place join, and their place in that chunk. They
// follow the item just before them, or else go at the front of chunk 0.
fn Chunks.insertion_point(self, place: Length) -> (Size, Length) {
  proved require place <= @start(@count())

  chunk = if place > 0 { @holder_of(place - 1) } else { 0 }
  (chunk, place - @starts[chunk])
}

// Gives the chunks that the plan names their new sizes. It takes one pass, from the lowest of them
// to the last item's, or none if no size changes.
fn Chunks.resize(edit self, plan: EditPlan) {
  proved require @matches(plan)
  claim plan.resizes(old self, self)

  if plan.parts.all(part => part.new_size == part.old_size) { return }
  highest = plan.ascending(plan.parts.size - 1).chunk
  @starts.grow_to(highest + 2, @length())
  @total_chunks = max(@total_chunks, highest + 1)
  spec before = @starts
  var shift = 0, done = 0
  for chunk in plan.ascending(0).chunk..@starts.size - 1 {
    // The chunks before this one have their new sizes, and those after it are as they were.
    invariant @starts.size == before.size and @starts[0] == 0 and 0 <= done <= plan.parts.size
    invariant @starts[chunk] == before[chunk] + shift
    invariant every i in chunk + 1..before.size { @starts[i] == before[i] }
    invariant every j in 0..=chunk {
      every i in 0..j { @starts[i] <= @starts[j] }
    }

    invariant every i, part in plan.parts { (part.chunk < chunk) == (plan.rank(i) < done) }
    invariant shift <= if done == plan.parts.size { max_length - plan.old_length } else { 0 }
    invariant every part in plan.parts {
      if part.chunk < chunk {
        @starts[part.chunk + 1] - @starts[part.chunk] == part.new_size
      }
    }

    invariant every i in 0..chunk {
      plan.names(i) or @starts[i + 1] - @starts[i] == before[i + 1] - before[i]
    }

    if done < plan.parts.size and plan.ascending(done).chunk == chunk {
      shift += plan.ascending(done).new_size - plan.ascending(done).old_size
      done += 1
    }

    @starts[chunk + 1] += shift
  }

  drop_empty_end(edit @starts)
}

// Gives the chunks from `lowest` to the last item's the sizes that they've shrunk to, in one pass.
// It's for an edit that has no plan.
fn Chunks.measure<T>(edit self, chunks: [List<T>], lowest: Int) {
  proved require 0 <= lowest < @starts.size and chunks.size == @count()
  proved require every chunk, items in chunks {
    if chunk < lowest { items.size == @size(chunk) } else { items.size <= @size(chunk) }
  }

  claim @describes(chunks)

  spec before = @starts
  for chunk in lowest..@starts.size - 1 {
    // No chunk starts later than it did, so no sum overflows.
    invariant @starts.size == before.size and @starts[0] == 0 and @starts[chunk] <= before[chunk]

    @starts[chunk + 1] = @starts[chunk] + chunks[chunk].size
  }

  drop_empty_end(edit @starts)
}

// Leaves out the chunks that follow the last item, as the last claim on Chunks demands of whatever
// writes `starts`. If there are any, it takes a binary search.
fn drop_empty_end(edit starts: List<Length>) {
  proved require starts.size > 0 and every j in 0..starts.size {
    every i in 0..j { starts[i] <= starts[j] }
  }

  claim 0 < starts.size <= old starts.size
  claim every i, start in old starts { start == starts[min(i, starts.size - 1)] }
  claim starts.size == 1 or starts[starts.size - 2] < starts[starts.size - 1]

  length = starts[starts.size - 1]
  if starts.size > 1 and starts[starts.size - 2] == length {
    starts.truncate(starts.partition_point(start => start < length) + 1)
  }
}

// Some list could be stored in chunks of these sizes.
pub spec fn are_valid(sizes: [Int]) -> Bool {
  sizes.all(size => size >= 0) and sizes.sum() <= max_length
}

// The sizes are valid up to this chunk, and aren't once it's added.
pub spec fn is_first_invalid(sizes: [Int], chunk: Int) -> Bool {
  0 <= chunk < sizes.size and are_valid(sizes[..chunk]) and not are_valid(sizes[..chunk + 1])
}

// `count`, `start` and `size` are how claims describe a layout, and they never run. The code calls
// `chunk_count`, `size_of` and `items_in`, which are proved to agree with them. A `proved require`
// can't call those instead, for the reason that's given at `Selection.lies_within`.
pub spec fn Chunks.count(self) -> Int { @total_chunks }

// The number of items before a chunk.
pub spec fn Chunks.start(self, chunk: Int) -> Int {
  require 0 <= chunk <= @count()

  @starts[min(chunk, @starts.size - 1)]
}

pub spec fn Chunks.size(self, chunk: Int) -> Int {
  require 0 <= chunk < @count()

  @start(chunk + 1) - @start(chunk)
}

// The piece has at least one item. They're all inside its chunk, and are the ones that the
// selection has from the piece's offset on.
pub spec fn Chunks.is_part(self, piece: Piece, selection: Selection) -> Bool {
  piece.chunk < @count()
    and 0 < piece.within.count <= selection.count - piece.offset
    and every i in 0..piece.within.count {
      position = @start(piece.chunk) + piece.within.position(i)
      position == selection.position(piece.offset + i)
        and @start(piece.chunk) <= position < @start(piece.chunk + 1)
    }
}

// The pieces fill an answer of this size from front to back, with no gap and no overlap.
pub spec fn fills(pieces: [Piece], size: Int) -> Bool {
  size == filled(pieces, pieces.size)
    and every i, piece in pieces { piece.offset == filled(pieces, i) }
}

// Where the first `count` pieces end in the answer.
spec fn filled(pieces: [Piece], count: Int) -> Int {
  require 0 <= count <= pieces.size

  if count == 0 { 0 } else { pieces[count - 1].offset + pieces[count - 1].within.count }
}

// The pieces go through the chunks in the step's direction, and so name none twice.
pub spec fn follows_chunks(pieces: [Piece], step: Int) -> Bool {
  every j in 0..pieces.size {
    every i in 0..j {
      if step > 0 { pieces[i].chunk < pieces[j].chunk } else { pieces[i].chunk > pieces[j].chunk }
    }
  }
}

// By this index, the selection has left the chunk behind.
spec fn Chunks.is_past(self, chunk: Int, selection: Selection, index: Int) -> Bool {
  position = selection.position(index)
  0 <= chunk < @count()
    and if selection.step > 0 { position >= @start(chunk + 1) } else { position < @start(chunk) }
}
