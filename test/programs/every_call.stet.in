// Makes every public call. Make a method's call on a variable that's named for its type, or
// `layout` for a Chunks, since that's how release_large.sh checks that none is missing.

import ./input
import local/slices { ChunkedList, Chunks, EditPlan, Length, Selection, Slice, Step }

fn combine(selection: Selection, slice: Slice, number: Int) {
  Console.print("{selection.get(number) else -1} {selection.find(number) else -1}")
  Console.print("{selection.has(number)} {selection.fits(5)} {selection.slice() == slice}")
  Console.print("{selection.then(slice).positions()} {selection.ascending().positions()}")
  Console.print("{selection.intersect(selection.reversed()).count} {selection.positions()}")
}

fn split(sizes: [Int], slice: Slice) {
  layout = Chunks.new(sizes)
  Console.print("{layout.plan(slice.resolve(layout.length())).map(piece => piece.chunk)}")
}

fn edited<T: Copy>(take items: List<T>, slice: Slice, selection: Selection) -> List<T> {
  slice.assign(edit items, selection.read(items))
  selection.assign(edit items, slice.read(items))
  selection.delete(edit items)
  slice.delete(edit items)
  items
}

fn edited_by_plans<T: Copy>(items: [T], slice: Slice, selection: Selection) -> List<T> {
  var stored: List<List<T>> = [copy items, [], copy items]
  var layout = Chunks.new([items.size, 0, items.size])
  assign_by(slice.plan_assign(layout, items.size), edit stored, edit layout, items)
  values = selection.read(items)
  assign_by(selection.plan_assign(layout, values.size), edit stored, edit layout, values)
  delete_by(selection.plan_delete(layout), edit stored, edit layout)
  plan = slice.plan_delete(layout)
  delete_by(plan, edit stored, edit layout)
  Console.print("{plan.parts.map(part => part.keeps_none())} {layout.sizes()}")
  Console.print("{layout.chunk_count()} {layout.size_of(2) else -1}")
  stored.flat_map(chunk => chunk)
}

fn assign_by<T: Copy>(
  plan: EditPlan,
  edit stored: List<List<T>>,
  edit layout: Chunks,
  values: [T],
) {
  from values

  for part in plan.parts {
    if edit stored.get(part.chunk) is some(items) { part.assign(edit items, values) }
  }

  layout.update(plan)
}

fn delete_by<T>(plan: EditPlan, edit stored: List<List<T>>, edit layout: Chunks) {
  for part in plan.parts {
    if edit stored.get(part.chunk) is some(items) { part.delete(edit items) }
  }

  layout.update(plan)
}

fn edited_in_memory<T: Copy>(items: [T], slice: Slice, selection: Selection) -> List<T> {
  var chunked_list = ChunkedList.new([copy items, [], copy items])
  slice.assign_chunked(edit chunked_list, items)
  selection.assign_chunked(edit chunked_list, selection.read_chunked(chunked_list))
  selection.delete_chunked(edit chunked_list)
  slice.delete_chunked(edit chunked_list)
  Console.print("{chunked_list.length()} {slice.read_chunked(chunked_list).size}")
  chunked_list.into_chunks().flat_map(chunk => chunk)
}

fn without_many<T: Copy>(take items: List<T>, slices: [Slice], selections: [Selection]) -> List<T> {
  var chunked_list = ChunkedList.new([copy items, [], copy items])
  Selection.delete_many_chunked(selections, edit chunked_list)
  Slice.delete_many_chunked(slices, edit chunked_list)
  Selection.delete_many(selections, edit items)
  Slice.delete_many(slices, edit items)
  items + chunked_list.into_chunks().flat_map(chunk => chunk)
}

// The prover can't compare lists of items that hold a named function. So a call on these is only
// released if it needs no claim about which items a list has. Don't store a function with an
// argument here, as in `add(_, 1)`, since that makes the prover able to compare them.
type Column { cell: fn(Int) -> Int }

fn same(n: Int) -> Int { n }
fn half(n: Int) -> Int { n / 2 }
fn cells(columns: [Column]) -> List<Int> { columns.map(column => column.cell(8)) }

fn print_failures(selection: Selection) {
  var items: List<Int> = [1, 2, 3, 4]
  _ = selection.read(items[..1]) catch failure { Console.print("{failure}") }
  selection.assign(edit items, []) catch failure { Console.print("{failure}") }
  _ = Chunks.new([-1]) catch failure { Console.print("{failure}") }
  var layout = Chunks.new([9_223_372_036_854_775_807])
  _ = Slice { stop: 0 }.plan_assign(layout, 1) catch failure { Console.print("{failure}") }
  layout.update(Slice {}.plan_delete(Chunks.new([1]))) catch failure { Console.print("{failure}") }
}

fn main() {
  bytes = input.bytes()
  length = Length.of(bytes.size) else return
  step = Step.of(2 - length) else return
  thirds = Slice { step }
  selection = Slice { start: 1, stop: 4, step: 2 }.resolve(length)
  combine(selection, thirds, 1)
  split([1, 2, 1], thirds)
  Console.print("{edited<Int>([1, 2, 3, 4, 5], thirds, selection)}")
  Console.print(edited<Text>(["a", "b", "c", "d", "e"], thirds, selection).join(" "))
  Console.print(edited<u8>(bytes, thirds, selection).utf8_lossy())
  Console.print("{selection == selection.reversed()}")
  middle = Slice { start: length - 1, stop: -2 }
  Console.print("{edited_by_plans<Int>([1, 2, 3, 4, 5], middle, selection)}")
  Console.print(edited_by_plans<Text>(["a", "b", "c", "d", "e"], middle, selection).join(" "))
  Console.print("{edited_in_memory<Int>([1, 2, 3, 4, 5], middle, selection)}")
  Console.print(edited_in_memory<Text>(["a", "b", "c", "d", "e"], middle, selection).join(" "))
  Console.print(edited_in_memory<u8>(bytes, middle, selection).utf8_lossy())
  (slices, selections) = ([thirds, middle], [selection, selection.reversed()])
  Console.print("{without_many<Int>([1, 2, 3, 4, 5], slices, selections)}")
  Console.print(without_many<Text>(["a", "b", "c", "d", "e"], slices, selections).join(" "))
  Console.print(without_many<u8>(bytes, slices, selections).utf8_lossy())
  columns = List.filled_by(5, i => Column { cell: if i < 2 { same } else { half } })
  Console.print("{cells(edited(columns, thirds, selection))}")
  Console.print("{cells(edited_by_plans(columns, middle, selection))}")
  Console.print("{cells(edited_in_memory(columns, middle, selection))}")
  Console.print("{cells(without_many(columns, slices, selections))}")
  print_failures(selection)
}

// Input: abcde
// Output:
// 3 0
// true true false
// [3] [1, 3]
// 2 [1, 3]
// [2, 0]
// [1, 3]
// a c
// ac
// false
// [false] [3, 0, 3]
// 3 3
// [1, 3, 1, 2, 4, 5]
// [false] [3, 0, 3]
// 3 3
// a c a b d e
// 6 0
// [1, 3, 1, 2, 4, 5]
// 6 0
// a c a b d e
// 6 0
// acabde
// [1, 3, 1, 5, 1, 4]
// a c a e a d
// acaead
// [8, 4]
// [false] [3, 0, 3]
// 3 3
// [8, 4, 8, 8, 4, 4]
// 6 0
// [8, 4, 8, 8, 4, 4]
// [8, 4, 8, 4, 8, 4]
// position 3 is selected, but the length is 1
// each position needs one value: 2 selected, 0 given
// chunk 0 has a negative size
// the length after the edit doesn't fit in an Int: 9223372036854775807 kept, 1 given
// the layout's length isn't the 1 that the plan was made for
