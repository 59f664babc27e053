// A call that does far more work than it should still gives the right answer. So these inputs are
// large enough that it would take billions of steps, and run past the test's limit.

import slices { ChunkedList, Chunks, Selection, Slice }

const most = Int.max_value()
const long = 1_000_000

test "a huge selection is searched without walking through it" {
  evens = Slice { step: each(2, -2) }.resolve(most)
  middle = 1 << 62
  index = if evens.step > 0 { 1 << 61 } else { (1 << 61) - 1 }
  expect evens.count == 1 << 62
  expect evens.get(index) == middle and evens.find(middle) == index and evens.has(middle)
  expect evens.find(middle + 1) is none and not evens.has(middle + 1)
  expect evens.fits(most) and not evens.fits(most - 1)
}

test "a huge selection is composed, reversed and written as a slice without walking through it" {
  (up, down) = (Slice { step: 2 }.resolve(most), Slice { step: -2 }.resolve(most))
  expect up.then(Slice { start: 1, step: 3 }) == Slice { start: 2, step: 6 }.resolve(most)
  expect up.reversed() == down and down.reversed() == up and down.ascending() == up
  expect up.slice().resolve(most) == up and down.slice().resolve(most) == down
}

test "strides are intersected without searching for where they meet" {
  stride = (1 << 61) + 1
  (evens, sparse) =
    (Slice { step: 2 }.resolve(most), Slice { start: 1, step: stride }.resolve(most))
  expect evens.intersect(sparse).positions() == [stride + 1, 3 * stride + 1]
  expect sparse.intersect(evens).positions() == [stride + 1, 3 * stride + 1]
  expect evens.intersect(Slice { start: 1, step: 2 }.resolve(most)).count == 0
}

test "many chunks are planned without scanning them" {
  count = 200_000
  layout = Chunks(List.filled(count, 2))
  step = each(2, -2)
  pieces = layout.plan(Slice { step }.resolve(layout.length()))
  expect pieces.size == count
  expect every i, piece in pieces {
    piece.chunk == if step > 0 { i } else { count - 1 - i }
  }
}

test "a plan doesn't visit the chunks between its pieces" {
  layout = Chunks(List.filled(long, 1))
  for start in 0..50_000 {
    ends = Slice { start, step: long - 1 - start }.resolve(layout.length())
    expect layout.plan(ends).map(piece => piece.chunk) == [start, long - 1]
    expect layout.plan(ends.reversed()).map(piece => piece.chunk) == [long - 1, start]
  }
}

test "reading and replacing visit only the selected items" {
  var items = List.filled(long, 0)
  for start in 0..50_000 {
    ends = Slice { start, step: long - 1 - start }
    ends.assign(edit items, [1, 2])
    expect ends.resolve(long).read(items) == [1, 2]
    ends.resolve(long).assign(edit items, [3, 4])
    Slice { start, stop: start + 1 }.assign(edit items, [5])
    expect ends.read(items) == [5, 4]
  }
}

test "inserting or deleting many items doesn't shift the list for each one" {
  var items = List.filled(long, 0)
  Slice { stop: 0 }.assign(edit items, List.filled(3 * long, 1))
  Slice { step: 2 }.delete(edit items)
  Slice { step: -2 }.resolve(items.size).delete(edit items)
  expect items.size == long and items.sum() == 3 * long / 4
}

test "editing the end of a list doesn't visit the items before it" {
  var items = List.filled(long, 0)
  for _ in 0..50_000 {
    Slice { start: -1 }.assign(edit items, [1, 2, 3, 4])
    Slice { start: -3, step: 2 }.delete(edit items)
    Slice { start: -1 }.resolve(items.size).delete(edit items)
  }

  expect items.size == long and items.last() == 1 and items.sum() == 1
}

test "an edit that selects and adds nothing doesn't visit the items" {
  var items = List.filled(long, 1)
  nothing = Slice { stop: 0 }
  for _ in 0..50_000 {
    nothing.assign(edit items, [])
    nothing.delete(edit items)
    nothing.resolve(long).delete(edit items)
  }

  expect items.size == long and items.sum() == long
}

test "an edit is planned without scanning the chunks" {
  // Empty chunks lie between the two items, and between the first item and an insertion after it.
  layout =
    Chunks(List.filled_by(long, chunk => if chunk == 0 or chunk == long - 1 { 1 } else { 0 }))
  all = Slice {}.resolve(2)
  for _ in 0..20_000 {
    expect Slice {}.plan_delete(layout).parts.size == 2 and all.plan_delete(layout).parts.size == 2
    expect Slice {}.plan_assign(layout, 5).parts.size == 2
    expect all.plan_assign(layout, 2).parts.size == 2
    expect Slice { start: 1, stop: 1 }.plan_assign(layout, 1).parts[0].chunk == 0
    expect Slice { start: 2 }.plan_assign(layout, 1).parts[0].chunk == long - 1
  }
}

test "a read, or an assignment that changes no size, takes no pass over the chunks" {
  var list = ChunkedList(List.filled_by(long, _ => List.filled(4, 0)))
  for i in 0..100_000 {
    slice = Slice { start: 39 * i, stop: 39 * i + 3 }
    slice.assign_chunked(edit list, [i, i + 1, i + 2])
    expect slice.read_chunked(list) == [i, i + 1, i + 2]
  }

  for i in 0..20_000 {
    ends = Slice { start: i, step: 4 * long - 1 - i }.resolve(list.length())
    ends.assign_chunked(edit list, [1, 2])
    expect ends.read_chunked(list) == [1, 2]
    Slice { stop: 0 }.delete_chunked(edit list)
  }
}

test "a layout takes no pass for a plan that changes no size" {
  var layout = Chunks(List.filled(long, 4))
  for start in 0..50_000 {
    layout.update(Slice { start, stop: start + 3 }.plan_assign(layout, 3))
  }

  expect layout.length() == 4 * long
}

test "an edit of many chunks takes one pass, and not one for each" {
  var list = ChunkedList(List.filled_by(300_000, _ => List.filled(2, 0)))
  Slice { step: each(2, -2) }.delete_chunked(edit list)
  expect list.layout.sizes() == List.filled(300_000, 1)
}

test "an edit doesn't copy or visit the chunks that it doesn't name" {
  var list = ChunkedList([List.filled(long, 0), List.filled(1, 0), List.filled(long, 0)])
  for _ in 0..50_000 {
    Slice { start: long + 1, stop: long + 1 }.assign_chunked(edit list, [1, 2])
    Slice { start: long, stop: long + 3, step: 2 }.delete_chunked(edit list)
  }

  expect list.layout.sizes() == [long, 1, long] and list.chunks[1] == [1]
}

test "small edits at the end of a large chunk don't each move its items" {
  // A list is full at a power of two, and a chunk gives back its room at half of its peak.
  size = each(long, 1 << 20, (1 << 20) + 1)
  var list = ChunkedList([List.filled(size, 0)])
  for stop in [size, size / 2 + 1, size / 2] {
    Slice { start: stop }.delete_chunked(edit list)
    for _ in 0..20_000 {
      Slice { start: stop }.assign_chunked(edit list, [1, 2])
      Slice { start: -3 }.assign_chunked(edit list, [3, 4])
      Slice { start: -1 }.delete_chunked(edit list)
      Slice.delete_many_chunked([Slice { start: -1 }], edit list)
      Slice { start: stop }.assign_chunked(edit list, [5])
    }
  }

  expect list.length() == size / 2
}

// `0:3`, `10:13`, `20:23` and so on.
fn short_slices() -> List<Slice> {
  List.filled_by(long / 10, i => Slice { start: 10 * i, stop: 10 * i + 3 })
}

test "deleting many short slices doesn't shift the list for each one" {
  var items = List.filled_by(long, i => i)
  slices = if each(true, false) { short_slices() } else { short_slices().reversed() }
  if each(true, false) {
    Slice.delete_many(slices, edit items)
  } else {
    Selection.delete_many(slices.map(slice => slice.resolve(long)), edit items)
  }

  expect items.size == 700_000 and items[..8] == [3, 4, 5, 6, 7, 8, 9, 13]
  expect items.all(item => item % 10 >= 3) and items.is_sorted()
}

test "deleting several slices doesn't visit the items before them" {
  var items = List.filled(long, 0)
  for _ in 0..100_000 {
    Slice.delete_many([Slice { start: -1 }, Slice { stop: 0 }, Slice { start: -3 }], edit items)
    Slice.delete_many([], edit items)
  }

  expect items.size == long - 300_000
}

test "deleting many short slices doesn't take a pass over the chunks for each one" {
  // In the second layout, a pass over a chunk's items for each slice would be too slow.
  size = each(4, long)
  var list = ChunkedList(List.filled_by(long / size, chunk => {
    List.filled_by(size, i => size * chunk + i)
  }))

  if each(true, false) {
    Slice.delete_many_chunked(short_slices(), edit list)
  } else {
    Selection.delete_many_chunked(short_slices().map(slice => slice.resolve(long)), edit list)
  }

  items = list.chunks.flatten()
  expect list.length() == 700_000 and items.size == 700_000
  expect items[..8] == [3, 4, 5, 6, 7, 8, 9, 13]
  expect items.all(item => item % 10 >= 3) and items.is_sorted()
}

test "deleting several slices doesn't visit a chunk that lies between them" {
  var list = ChunkedList([List.filled(long, 0), List.filled(long, 1), List.filled(long, 2)])
  for done in 0..100_000 {
    ends = [Slice { start: long - done - 1, stop: long - done }, Slice { start: -1 }]
    Slice.delete_many_chunked(ends, edit list)
  }

  expect list.layout.sizes() == [long - 100_000, long, long - 100_000]
}

test "several slices that select nothing take no pass over the chunks" {
  var list = ChunkedList(List.filled_by(long, _ => List.filled(1, 0)))
  for _ in 0..50_000 {
    Slice.delete_many_chunked([], edit list)
    Slice.delete_many_chunked([Slice { stop: 0 }, Slice { start: long }], edit list)
  }

  expect list.length() == long
}

test "long slices that overlap aren't each walked through" {
  // Together they select the first half, and every position that isn't a multiple of 3.
  slices = List.filled_by(50_000, i => i).flat_map(i => [
    Slice { stop: long / 2 - i },
    Slice { stop: 0 },
    Slice { start: 3 * i + 1, step: 3 },
    Slice { start: long - 2 - 3 * i, step: -3 },
  ])

  var items = List.filled_by(long, i => i)
  var list = ChunkedList(items.chunks(4).map(chunk => copy chunk))
  expected = items.filter(item => item >= long / 2 and item % 3 == 0)
  Slice.delete_many(slices, edit items)
  Slice.delete_many_chunked(slices, edit list)
  expect items == expected and list.chunks.flatten() == expected
}
