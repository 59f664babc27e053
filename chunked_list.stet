// Reads and edits a list whose chunks are in memory.

part of slices

// A list that's stored in chunks. Its edits keep the layout's sizes right.
pub type ChunkedList<T> { pub readonly chunks: List<List<T>>, pub readonly layout: Chunks }
  claim @layout.describes(@chunks)

// Takes the chunks, in order. A chunk may be empty.
pub fn ChunkedList.new(take chunks: List<List<T>>) -> ChunkedList<T> fails InvalidChunks {
  layout = Chunks(chunks.map(chunk => chunk.size))
  ChunkedList { chunks, layout }
}

// The number of items in all the chunks.
pub fn ChunkedList.length(self) -> Length { @layout.length() }

// Gives the chunks back without copying them.
pub fn ChunkedList.into_chunks(take self) -> List<List<T>> { take @chunks }

// Returns copies of the selected items, in the slice's order.
pub fn Slice.read_chunked<T: Copy>(self, list: ChunkedList<T>) -> List<T> {
  list.gather(@resolve(list.length()))
}

// Returns copies of the selected items, in the selection's order.
pub fn Selection.read_chunked<T: Copy>(self, list: ChunkedList<T>) -> List<T> fails OutOfRange {
  @check_fits(list.length())
  list.gather(self)
}

fn ChunkedList.gather<T: Copy>(self, selection: Selection) -> List<T> {
  proved require selection.lies_within(@layout.start(@layout.count()))

  var answer = List<T>()
  for piece in @layout.split(selection) { answer.append(piece.within.gather(@chunks[piece.chunk])) }
  answer
}

// Replaces the selected items with the values, as `Slice.assign` does on a plain list.
pub fn Slice.assign_chunked<T: Copy>(self, edit list: ChunkedList<T>, values: [T])
    fails WrongCount | TooLong {
  from values

  list.write(@plan_assign(list.layout, values.size), values)
}

// Replaces each selected item with the value at the same index. No chunk's size changes.
pub fn Selection.assign_chunked<T: Copy>(self, edit list: ChunkedList<T>, values: [T])
    fails OutOfRange | WrongCount {
  from values

  list.write(@plan_assign(list.layout, values.size), values)
}

fn ChunkedList.write<T: Copy>(edit self, plan: EditPlan, values: [T]) {
  from values

  proved require @layout.matches(plan)
    and every part in plan.parts { part.value_count == values.size }
  claim plan.turns(old @chunks, values, @chunks)

  if @chunks.is_empty() and not plan.parts.is_empty() { @chunks.push([]) }
  spec before = @chunks
  for done, part in plan.parts {
    invariant turn(plan.parts[..done], before, values, @chunks)

    part.write(edit @chunks[part.chunk], values)
  }

  @layout.resize(plan)
}

// Removes the selected items. The others keep their order and their chunks.
pub fn Slice.delete_chunked<T>(self, edit list: ChunkedList<T>) {
  list.remove(@plan_delete(list.layout))
}

// Removes the selected items. The others keep their order and their chunks.
pub fn Selection.delete_chunked<T>(self, edit list: ChunkedList<T>) fails OutOfRange {
  list.remove(@plan_delete(list.layout))
}

fn ChunkedList.remove(edit self, plan: EditPlan) {
  proved require @layout.matches(plan) and every part in plan.parts { part.value_count == 0 }
  claim plan.turns(old @chunks, [], @chunks)

  for done, part in plan.parts {
    invariant turn(plan.parts[..done], old @chunks, [], @chunks)

    part.remove(edit @chunks[part.chunk])
  }

  @layout.resize(plan)
}

// The layout has the true size of each chunk.
pub spec fn Chunks.describes<T: Exact>(self, chunks: [List<T>]) -> Bool {
  @count() == chunks.size and every chunk, items in chunks { items.size == @size(chunk) }
}

// `after` is the chunks once the plan has been carried out.
pub spec fn EditPlan.turns<T: Exact>(
  self,
  before: [List<T>],
  values: [T],
  after: [List<T>],
) -> Bool {
  turn(@parts, if @count_after(before.size) > before.size { [[]] } else { before }, values, after)
}

// Each of the parts has been carried out on its chunk, and no other chunk has changed.
pub spec fn turn<T: Exact>(
  parts: [Part],
  before: [List<T>],
  values: [T],
  after: [List<T>],
) -> Bool {
  after.size == before.size
    and (every part in parts {
      part.chunk < before.size and part.turns(before[part.chunk], values, after[part.chunk])
    })
    and every chunk in 0..before.size {
      (any part in parts { part.chunk == chunk }) or identical(after[chunk], before[chunk])
    }
}
