// A call that does far more work than it should still gives the right answer. So these inputs are
// large enough that it would take billions of steps, and run past the test's limit.

import slices { Chunks, Slice }

const most = Int.max_value()
const long = 1_000_000

test "a huge selection is searched without walking through it" {
  evens = Slice { step: each(2, -2) }.resolve(most)
  middle = 1 << 62
  index = if evens.step > 0 { 1 << 61 } else { (1 << 61) - 1 }
  expect evens.count == 1 << 62
  expect evens.get(index) == middle and evens.find(middle) == index and evens.has(middle)
  expect evens.find(middle + 1) is none and not evens.has(middle + 1)
  expect evens.fits(most) and not evens.fits(most - 1)
}

test "a huge selection is composed, reversed and written as a slice without walking through it" {
  (up, down) = (Slice { step: 2 }.resolve(most), Slice { step: -2 }.resolve(most))
  expect up.then(Slice { start: 1, step: 3 }) == Slice { start: 2, step: 6 }.resolve(most)
  expect up.reversed() == down and down.reversed() == up and down.ascending() == up
  expect up.slice().resolve(most) == up and down.slice().resolve(most) == down
}

test "strides are intersected without searching for where they meet" {
  stride = (1 << 61) + 1
  (evens, sparse) =
    (Slice { step: 2 }.resolve(most), Slice { start: 1, step: stride }.resolve(most))
  expect evens.intersect(sparse).positions() == [stride + 1, 3 * stride + 1]
  expect sparse.intersect(evens).positions() == [stride + 1, 3 * stride + 1]
  expect evens.intersect(Slice { start: 1, step: 2 }.resolve(most)).count == 0
}

test "many chunks are planned without scanning them" {
  count = 200_000
  chunks = Chunks(List.filled(count, 2))
  step = each(2, -2)
  pieces = chunks.plan(Slice { step }.resolve(chunks.length()))
  expect pieces.size == count
  expect every i, piece in pieces {
    piece.chunk == if step > 0 { i } else { count - 1 - i }
  }
}

test "a plan doesn't visit the chunks between its pieces" {
  chunks = Chunks(List.filled(long, 1))
  for start in 0..50_000 {
    ends = Slice { start, step: long - 1 - start }.resolve(chunks.length())
    expect chunks.plan(ends).map(piece => piece.chunk) == [start, long - 1]
    expect chunks.plan(ends.reversed()).map(piece => piece.chunk) == [long - 1, start]
  }
}

test "reading and replacing visit only the selected items" {
  var items = List.filled(long, 0)
  for start in 0..50_000 {
    ends = Slice { start, step: long - 1 - start }
    ends.assign(edit items, [1, 2])
    expect ends.resolve(long).read(items) == [1, 2]
    ends.resolve(long).assign(edit items, [3, 4])
    Slice { start, stop: start + 1 }.assign(edit items, [5])
    expect ends.read(items) == [5, 4]
  }
}

test "inserting or deleting many items doesn't shift the list for each one" {
  var items = List.filled(long, 0)
  Slice { stop: 0 }.assign(edit items, List.filled(3 * long, 1))
  Slice { step: 2 }.delete(edit items)
  Slice { step: -2 }.resolve(items.size).delete(edit items)
  expect items.size == long and items.sum() == 3 * long / 4
}

test "editing the end of a list doesn't visit the items before it" {
  var items = List.filled(long, 0)
  for _ in 0..50_000 {
    Slice { start: -1 }.assign(edit items, [1, 2, 3, 4])
    Slice { start: -3, step: 2 }.delete(edit items)
    Slice { start: -1 }.resolve(items.size).delete(edit items)
  }

  expect items.size == long and items.last() == 1 and items.sum() == 1
}

test "an edit that selects and adds nothing doesn't visit the items" {
  var items = List.filled(long, 1)
  nothing = Slice { stop: 0 }
  for _ in 0..50_000 {
    nothing.assign(edit items, [])
    nothing.delete(edit items)
    nothing.resolve(long).delete(edit items)
  }

  expect items.size == long and items.sum() == long
}
