// Edits chunks, and deletes several slices, on more kinds of item.

import ./input
import local/slices { ChunkedList, Chunks, Selection, Slice }

unique type Ticket { number: Int }
data Tagged { tags: Map<Text, F64> }

fn deleted<T>(take front: List<T>, take back: List<T>) -> List<List<T>> {
  for part in Slice { stop: 1 }.plan_delete(Chunks([front.size])).parts { part.delete(edit front) }
  var list = ChunkedList([front, back])
  Slice { step: -3 }.delete_chunked(edit list)
  Slice { stop: 1 }.resolve(list.length()).delete_chunked(edit list)
  list.into_chunks()
}

fn deleted_many<T>(take front: List<T>, take back: List<T>) -> List<List<T>> {
  Slice.delete_many([Slice { stop: 1 }, Slice { step: 9 }], edit front)
  Selection.delete_many([Slice { start: -1 }.resolve(back.size)], edit back)
  var list = ChunkedList([front, back])
  Slice.delete_many_chunked([Slice { start: -1 }, Slice { stop: 1 }], edit list)
  Selection.delete_many_chunked([Slice { start: 2, stop: 3 }.resolve(list.length())], edit list)
  list.into_chunks()
}

fn assigned<T: Copy>(items: [T]) -> List<T> {
  var front = copy items
  for part in Slice { stop: 0 }.plan_assign(Chunks([items.size]), items.size).parts {
    part.assign(edit front, items)
  }

  var list = ChunkedList([front, copy items])
  Slice { start: 1, stop: -1 }.assign_chunked(edit list, items)
  backward = Slice { step: -1 }.resolve(list.length())
  backward.assign_chunked(edit list, Slice {}.read_chunked(list))
  backward.reversed().read_chunked(list)
}

fn tickets(first: u8) -> List<Ticket> { List.filled_by(4, i => Ticket { number: first + i }) }

fn main() {
  bytes = input.bytes()
  text = bytes.utf8() else return
  words = text.words().list()
  Console.print("{deleted(tickets(0), tickets(4)).map(chunk => chunk.map(each => each.number))}")
  Console.print(deleted(words, words).map(chunk => chunk.join(" ")).join(","))
  Console.print(assigned(words).join(" "))
  Console.print("{assigned<F64>([1.5, 2.5])} {assigned<Int?>([1, none]).map(n => n else 0)}")
  Console.print("{assigned([Tagged { tags: Map.of_pairs([("a", 0.5)]) }]).size}")
  Console.print("{deleted_many(tickets(0), tickets(4)).flat_map(chunk => chunk.map(t => t.number))}")
  Console.print(deleted_many(words, words).map(chunk => chunk.join(" ")).join(","))
  Console.print("{deleted_many<F64>([1.5, 2.5, 3.5], [4.5, 5.5])}")
  Console.print("{deleted_many<Int?>([1, 2, none], [3, 4]).map(chunk => chunk.map(n => n else 0))}")
  Console.print("{deleted_many([Tagged { tags: Map.of_pairs([("a", 0.5)]) }], []).size}")
}

// Input: a b c
// Output:
// [[3], [5, 6]]
// ,a b
// c c b a a
// [2.5, 2.5, 1.5, 1.5] [0, 0, 1, 1]
// 3
// [2, 3, 5]
// c,a
// [[3.5], []]
// [[0], []]
// 2
