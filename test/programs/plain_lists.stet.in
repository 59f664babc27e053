// Reads, assigns and deletes on plain lists, and catches each failure.

import local/slices { Slice }

fn edited<T: Copy>(take items: List<T>) -> List<T> {
  var list = items
  last = Slice { start: -1 }.read(list)
  Slice { stop: 2 }.assign(edit list, last) catch _ { return [] }
  alternate = Slice { step: -2 }.resolve(list.size)
  values = alternate.reversed().read(list) catch _ { return [] }
  alternate.assign(edit list, values) catch _ { return [] }
  Slice { start: 1, stop: 2 }.delete(edit list)
  Slice { stop: 1 }.resolve(list.size).delete(edit list) catch _ { return [] }
  list
}

fn main() {
  Console.print("{edited<Int>([1, 2, 3, 4, 5, 6, 7, 8])}")
  Console.print("{edited<F64>([1.5, 2.5, 3.5, 4.5, 5.5, 6.5, 7.5, 8.5])}")
  Console.print(edited<Text>(["a", "b", "c", "d", "e", "f", "g", "h"]).join(" "))
}

// Output:
// [6, 5, 4, 7, 8]
// [6.5, 5.5, 4.5, 7.5, 8.5]
// f e d g h
