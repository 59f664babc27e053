// Stores a layout. No other file uses its fields, so keep any code that needs them here.

part of slices

// A layout, which says how a list is divided into chunks. Build it once, and use it for any number
// of plans.
pub type Chunks {
  // The first position of each chunk up to the one with the last item, and then the list's length.
  // Stopping there means that no edit has to pass over the empty chunks at the end.
  starts: List<Length>,
  // The number of chunks, including those empty ones.
  total_chunks: Size,
}
  claim 0 < @starts.size <= @total_chunks + 1 and @starts[0] == 0
  claim every j in 0..@starts.size {
    every i in 0..j { @starts[i] <= @starts[j] }
  }

  // The last chunk that's listed isn't empty.
  claim @starts.size == 1 or @starts[@starts.size - 2] < @starts[@starts.size - 1]

// `negative_size` holds the chunk's number.
pub type InvalidChunks = negative_size(Int) | too_long

InvalidChunks is Shown {
  fn text(self) -> LogLine {
    match self {
      :negative_size(chunk) => "chunk {chunk} has a negative size"
      :too_long => "the chunks' total size doesn't fit in an Int"
    }
  }
}

// Takes the size of each chunk, in order. A chunk may be empty.
pub fn Chunks.new(sizes: [Int]) -> Chunks fails InvalidChunks {
  claim succeeds == are_valid(sizes)
  claim if succeeds {
    result.count() == sizes.size
      and every i in 0..=sizes.size { result.start(i) == sizes[..i].sum() }
  }

  // The failure is about the first chunk that's wrong.
  claim if fails :negative_size(chunk) { is_first_invalid(sizes, chunk) and sizes[chunk] < 0 }
  claim if fails :too_long {
    any chunk in 0..sizes.size { is_first_invalid(sizes, chunk) and sizes[chunk] >= 0 }
  }

  var starts: List<Length> = [0], total: Length = 0
  for chunk, size in sizes {
    if size < 0 { fail :negative_size(chunk) }
    total = total.checked_add(size) else fail :too_long
    starts.push(total)
  }

  drop_empty_end(edit starts)
  Chunks { starts, total_chunks: sizes.size }
}

// The number of items in all the chunks, which is the length to resolve a slice against.
pub fn Chunks.length(self) -> Length {
  claim result == @start(@count())

  @starts[@starts.size - 1]
}

// The number of chunks, including the empty ones.
pub fn Chunks.chunk_count(self) -> Size {
  claim result == @count()

  @total_chunks
}

// Returns the number of items in a chunk, or none if there's no such chunk.
pub fn Chunks.size_of(self, chunk: Int) -> Length? {
  claim (result is not none) == (0 <= chunk < @count())
  claim if result is some(size) { size == @size(chunk) }

  if 0 <= chunk < @chunk_count() { @items_in(chunk) } else { none }
}

// The number of items in a chunk, for callers that don't need to test whether it exists. One that
// doesn't exist yet has none.
fn Chunks.items_in(self, chunk: Size) -> Length {
  claim result == if chunk < @count() { @size(chunk) } else { 0 }

  if chunk + 1 < @starts.size { @starts[chunk + 1] - @starts[chunk] } else { 0 }
}

// The number of chunks that an edit may name. With no chunks, its values need somewhere to go, so
// it may name chunk 0, which counts as empty, and which the edit then creates.
fn editable_count(chunk_count: Size) -> Size { max(chunk_count, 1) }

// Lists each chunk's size, which is what `Chunks.new` takes.
pub fn Chunks.sizes(self) -> List<Int> {
  claim result.size == @count()
  claim every chunk, size in result { size == @size(chunk) }

  List.filled_by(@chunk_count(), chunk => @items_in(chunk))
}

// A chunk, and the positions `start..end` that it holds.
data Span { chunk: Size, start: Length, end: Length }

// Finds the chunk that holds the item at this position, by a binary search.
fn Chunks.span_at(self, position: Length) -> Span {
  proved require position < @start(@count())
  claim result.chunk < @count() and @start(result.chunk) <= position < @start(result.chunk + 1)
  claim result.start == @start(result.chunk) and result.end == @start(result.chunk + 1)

  chunk = @starts.partition_point(start => start <= position) - 1
  Span { chunk, start: @starts[chunk], end: @starts[chunk + 1] }
}

// Gives the chunks that the plan names their new sizes. It takes one pass, from the lowest of them
// to the last item's, or none if no size changes.
fn Chunks.resize(edit self, plan: EditPlan) {
  proved require @matches(plan)
  claim plan.resizes(old self, self)

  if plan.parts.all(part => part.new_size == part.old_size) { return }
  highest = plan.nth_lowest_part(plan.parts.size - 1).chunk
  @starts.grow_to(highest + 2, @length())
  @total_chunks = editable_count(@total_chunks)
  spec before = @starts
  var shift = 0, done = 0
  for chunk in plan.nth_lowest_part(0).chunk..@starts.size - 1 {
    // The chunks before this one have their new sizes, and those after it are as they were.
    invariant @starts.size == before.size and @starts[0] == 0 and 0 <= done <= plan.parts.size
    invariant @starts[chunk] == before[chunk] + shift
    invariant every i in chunk + 1..before.size { @starts[i] == before[i] }
    invariant every j in 0..=chunk {
      every i in 0..j { @starts[i] <= @starts[j] }
    }

    invariant every i, part in plan.parts { (part.chunk < chunk) == (plan.rank(i) < done) }
    invariant shift <= if done == plan.parts.size { max_length - plan.old_length } else { 0 }
    invariant every part in plan.parts {
      if part.chunk < chunk {
        @starts[part.chunk + 1] - @starts[part.chunk] == part.new_size
      }
    }

    invariant every i in 0..chunk {
      plan.names(i) or @starts[i + 1] - @starts[i] == before[i + 1] - before[i]
    }

    if done < plan.parts.size and plan.nth_lowest_part(done).chunk == chunk {
      shift += plan.nth_lowest_part(done).new_size - plan.nth_lowest_part(done).old_size
      done += 1
    }

    @starts[chunk + 1] += shift
  }

  drop_empty_end(edit @starts)
}

// Gives the chunks from `lowest` to the last item's the sizes that they've shrunk to, in one pass.
// It's for an edit that has no plan.
fn Chunks.measure<T>(edit self, chunks: [List<T>], lowest: Int) {
  proved require 0 <= lowest < @starts.size and chunks.size == @count()
  proved require every chunk, items in chunks {
    if chunk < lowest { items.size == @size(chunk) } else { items.size <= @size(chunk) }
  }

  claim @describes(chunks)

  spec before = @starts
  for chunk in lowest..@starts.size - 1 {
    // No chunk starts later than it did, so no sum overflows.
    invariant @starts.size == before.size and @starts[0] == 0 and @starts[chunk] <= before[chunk]

    @starts[chunk + 1] = @starts[chunk] + chunks[chunk].size
  }

  drop_empty_end(edit @starts)
}

// Leaves out the chunks that follow the last item, as the last claim on Chunks demands of whatever
// writes `starts`. If there are any, it takes a binary search.
fn drop_empty_end(edit starts: List<Length>) {
  proved require starts.size > 0 and every j in 0..starts.size {
    every i in 0..j { starts[i] <= starts[j] }
  }

  claim 0 < starts.size <= old starts.size
  claim every i, start in old starts { start == starts[min(i, starts.size - 1)] }
  claim starts.size == 1 or starts[starts.size - 2] < starts[starts.size - 1]

  length = starts[starts.size - 1]
  if starts.size > 1 and starts[starts.size - 2] == length {
    starts.truncate(starts.partition_point(start => start < length) + 1)
  }
}

// Some list could be stored in chunks of these sizes.
pub spec fn are_valid(sizes: [Int]) -> Bool {
  sizes.all(size => size >= 0) and sizes.sum() <= max_length
}

// The sizes are valid up to this chunk, and aren't once it's added.
pub spec fn is_first_invalid(sizes: [Int], chunk: Int) -> Bool {
  0 <= chunk < sizes.size and are_valid(sizes[..chunk]) and not are_valid(sizes[..chunk + 1])
}

// `count`, `start` and `size` are how claims describe a layout, and they never run. The code calls
// `chunk_count`, `size_of` and `items_in`, which are proved to agree with them. A `proved require`
// can't call those instead, for the reason that's given at `Selection.lies_within`.
pub spec fn Chunks.count(self) -> Int { @total_chunks }

// The number of items before a chunk.
pub spec fn Chunks.start(self, chunk: Int) -> Int {
  require 0 <= chunk <= @count()

  @starts[min(chunk, @starts.size - 1)]
}

pub spec fn Chunks.size(self, chunk: Int) -> Int {
  require 0 <= chunk < @count()

  @start(chunk + 1) - @start(chunk)
}
