// Assigns to chunks whose items hold a named function, and makes no other edit.

import ./input
import local/slices { ChunkedList, Slice }

type Column { cell: fn(Int) -> Int }

fn same(n: Int) -> Int { n }

fn length_after<T: Copy>(items: [T]) -> Int {
  var list = ChunkedList([copy items])
  Slice { stop: 1 }.assign_chunked(edit list, items)
  list.length()
}

fn main() {
  _ = input.bytes()
  column = Column { cell: same }
  Console.print("{length_after([column, column])}")
  Console.print("{length_after([column.cell, column.cell])}")
  Console.print("{length_after([Frozen.of(column), Frozen.of(column)])}")
}

// Output:
// 3
// 3
// 3
