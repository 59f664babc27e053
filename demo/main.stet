// A program that uses the package. A fortnight's readings are stored in uneven chunks, and it
// fetches and edits some of them without joining the chunks.
import slices { ChunkedList, Chunks, Slice }

fn main() {
  stored: List<List<Int>> = [[10, 11, 12, 13], [], [14, 15], [16], [17, 18, 19, 20, 21, 22, 23]]
  layout = Chunks(stored.map(chunk => chunk.size))

  thirds = Slice { step: -3 }.resolve(layout.length())
  evens = Slice { step: 2 }.resolve(layout.length())
  Console.print("every third position, backward: {thirds.positions()}")
  Console.print(
    "without the first and the last: {thirds.then(Slice { start: 1, stop: -1 }).positions()}"
  )
  Console.print("those that are even: {thirds.intersect(evens).positions()}")

  // The pieces come in the answer's order, so joining what they read is enough.
  var answer = List<Int>()
  for piece in layout.plan(thirds) {
    items = piece.within.read(stored[piece.chunk])
    Console.print("chunk {piece.chunk} gives {items}, which goes at {piece.offset}")
    answer.append(items)
  }

  Console.print("read: {answer}")
  Slice { stop: 2 }.assign(edit answer, [0])
  Console.print("with 0 in place of the first two: {answer}")
  Slice { step: 2 }.delete(edit answer)
  Console.print("with every other one deleted: {answer}")

  var readings = ChunkedList(stored)
  Slice { start: 3, stop: 6 }.assign_chunked(edit readings, [0, 1])
  Slice { start: -5 }.delete_chunked(edit readings)
  Console.print("edited in their chunks: {readings.chunks}")
  Console.print("the last three: {Slice { start: -3 }.read_chunked(readings)}")

  ends = [Slice { stop: 1 }, Slice { start: -1 }]
  Slice.delete_many(ends, edit answer)
  Slice.delete_many_chunked(ends, edit readings)
  Console.print("with both ends deleted: {answer} and {readings.chunks}")
}
