import slices { ChunkedList, OutOfRange, Selection, Slice }
import ./edit_model { labeled, small_layouts }
import ./helpers { expect_true_layout, five_chunks, numbers, tickets }
import ./model { SmallLength, SmallSize, SmallSlice, unselected_positions, slices_within }

fn ten() -> List<Int> { [10, 11, 12, 13, 14, 15, 16, 17, 18, 19] }

fn range(start: Int, stop: Int, step: Int = 1) -> Slice { Slice { start, stop, step } }

// Deletes the slices, and also the selections that they resolve to, and returns what both leave.
fn deleted<T: Copy + Equal>(items: [T], slices: [Slice]) -> List<T> {
  var by_slices = copy items, by_selections = copy items
  Slice.delete_many(slices, edit by_slices)
  Selection.delete_many(slices.map(slice => slice.resolve(items.size)), edit by_selections)
  expect by_slices == by_selections
  by_slices
}

fn of_ten(slices: [Slice]) -> List<Int> { deleted(ten(), slices) }

test of_ten {
  [Slice { stop: 2 }, range(4, 6)]      => [12, 13, 16, 17, 18, 19]
  [range(4, 6), Slice { stop: 2 }]      => [12, 13, 16, 17, 18, 19]
  [Slice { start: -3 }, range(0, 5, 2)] => [11, 13, 15, 16]
  [Slice { start: 2, step: -1 }, range(9, 5, -2)] => [13, 14, 15, 16, 18]
  []                                    => ten()
  [range(3, 3), Slice { start: 99 }]    => ten()
  [range(3, 3), Slice { start: -1 }, Slice { start: 99 }] => [10, 11, 12, 13, 14, 15, 16, 17, 18]
}

test "an item that several slices select is deleted once" {
  expect of_ten([range(2, 5), range(4, 7)]) == [10, 11, 17, 18, 19]
  expect of_ten([range(1, 9), range(3, 4)]) == [10, 19]
  expect of_ten([range(2, 5), range(2, 5), range(4, 1, -1)]) == [10, 11, 15, 16, 17, 18, 19]
  expect of_ten([Slice { step: 2 }, Slice { step: -3 }]) == [11, 15, 17]
  expect of_ten([Slice {}, Slice {}]) == []
}

test "one slice leaves what deleting it alone does" {
  for slice in slices_within(6) {
    var items = ten()[..5].list()
    slice.delete(edit items)
    expect deleted(ten()[..5], [slice]) == items
  }
}

test "small slices leave what the plain version does" (length: SmallLength, small: [SmallSlice]) {
  slices = small.map(each => each.slice())
  expect deleted(List.filled_by(length, i => i), slices) == unselected_positions(slices, length)
}

test "any slices leave what the plain version does" (items: [Text], slices: [Slice]) {
  expect deleted(items, slices)
    == unselected_positions(slices, items.size).map(position => items[position])
}

test "the first selection that doesn't fit is reported, and nothing is deleted" {
  var items = ten()
  (fitting, near, far) = (range(0, 2).resolve(10), range(8, 12).resolve(12), Slice {}.resolve(50))
  expect Selection.delete_many([near], edit items) fails OutOfRange { position: 11, length: 10 }
  expect Selection.delete_many([fitting, near, far], edit items) fails OutOfRange {
    position: 11,
    length: 10,
  }

  expect Selection.delete_many([fitting, far.reversed(), near], edit items) fails OutOfRange {
    position: 49,
    length: 10,
  }

  expect items == ten()
}

test "items that can't be copied can be deleted" {
  var items = tickets(6)
  Slice.delete_many([Slice { step: -3 }, Slice { stop: 1 }], edit items)
  Selection.delete_many([range(1, 2).resolve(3)], edit items)
  expect numbers(items) == [1, 4]
}

test "items may be borrowed" {
  text = "one two three four".upper_ascii()
  expect deleted(text.words().list(), [range(0, 1), range(2, 3)]).join(" ") == "TWO FOUR"
}

// Deletes from chunks by slices and by selections, and returns the chunks that both leave. Joined
// together, they have to be what the plain list's call leaves.
fn deleted_in_chunks<T: Copy + Equal>(chunks: [List<T>], slices: [Slice]) -> List<List<T>> {
  var list = ChunkedList(copy chunks), other = ChunkedList(copy chunks)
  Slice.delete_many_chunked(slices, edit list)
  Selection.delete_many_chunked(slices.map(slice => slice.resolve(other.length())), edit other)
  expect list.chunks == other.chunks and list.layout.sizes() == other.layout.sizes()
  expect_true_layout(list)
  expect list.chunks.flatten() == deleted(chunks.flatten(), slices)
  list.into_chunks()
}

test "the layout and a later read follow a deletion from chunks" {
  var list = ChunkedList(five_chunks())
  Slice.delete_many_chunked([Slice { start: -1 }, Slice { stop: 1 }, range(2, 4)], edit list)
  expect list.chunks == [[11], [], [], [14, 15], [16]]
  expect list.layout.sizes() == [1, 0, 0, 2, 1]
  expect Slice { step: -1 }.read_chunked(list) == [16, 15, 14, 11]
}

test "chunks that are emptied at the end stay, and a later value joins the last item" {
  var list = ChunkedList<Int>([[10, 11], [12], [13, 14], []])
  Slice.delete_many_chunked([Slice { start: -2 }, range(2, 4)], edit list)
  expect list.chunks == [[10, 11], [], [], []] and list.layout.chunk_count() == 4
  expect list.layout.size_of(3) == 0 and list.layout.size_of(4) is none
  Slice { start: 2 }.assign_chunked(edit list, [1])
  expect list.chunks == [[10, 11, 1], [], [], []]
  expect Slice { step: -1 }.read_chunked(list) == [1, 11, 10]
}

test "slices may overlap across chunks, or select nothing" {
  expect deleted_in_chunks(five_chunks(), [range(3, 7), range(1, 5)]) == [[10], [], [], [], [17]]
  expect deleted_in_chunks(five_chunks(), []) == five_chunks()
  expect deleted_in_chunks(five_chunks(), [range(3, 3), Slice { start: 99 }]) == five_chunks()
  expect deleted_in_chunks<Int>([], [Slice {}]) == []
}

test "one slice leaves the chunks that deleting it alone does" {
  for sizes in small_layouts {
    for slice in slices_within(4) {
      var list = ChunkedList(labeled(sizes))
      slice.delete_chunked(edit list)
      expect deleted_in_chunks(labeled(sizes), [slice]) == list.chunks
    }
  }
}

test "the items that stay keep their chunks" (drawn: [SmallSize], small: [SmallSlice]) {
  (sizes, slices) = (drawn.map(size => Int(size)), small.map(each => each.slice()))
  left = unselected_positions(slices, sizes.sum())
  expect deleted_in_chunks(labeled(sizes), slices)
    == labeled(sizes).map(chunk => chunk.filter(label => label is :item(at) and left.has(at)))
}

test "the first selection that doesn't fit the chunks is reported, and none changes" {
  var list = ChunkedList(five_chunks())
  (fitting, near, far) = (range(0, 2).resolve(8), range(6, 9).resolve(9), Slice {}.resolve(50))
  expect Selection.delete_many_chunked([fitting, near, far], edit list) fails OutOfRange {
    position: 8,
    length: 8,
  }

  expect Selection.delete_many_chunked([fitting, far, near], edit list) fails OutOfRange {
    position: 49,
    length: 8,
  }

  expect list.chunks == five_chunks() and list.layout.sizes() == [3, 0, 1, 2, 2]
}

test "chunks may hold items that can't be copied, or are borrowed" {
  var list = ChunkedList([tickets(3), tickets(3, first: 3)])
  Slice.delete_many_chunked([Slice { step: -3 }, Slice { stop: 1 }], edit list)
  Selection.delete_many_chunked([range(1, 2).resolve(3)], edit list)
  expect list.into_chunks().map(numbers) == [[1], [4]]

  text = "one two,three four".upper_ascii()
  words = text.split(',').map(half => half.words().list())
  expect deleted_in_chunks(words, [range(0, 1), range(2, 3)]).flatten().join(" ") == "TWO FOUR"
}
