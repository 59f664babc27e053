import slices { ChunkedList, OutOfRange, Slice, WrongCount }
import ./edit_model { edited, labeled, labeled_values, small_layouts, value_counts }
import ./edits { Edit }
import ./helpers { expect_true_layout, five_chunks, layout_of, numbers, tickets }
import ./model { SmallSlice, slices_within }

// Makes an edit in memory and by its plan, and returns the chunks that both give. With no list of
// values, it's a deletion.
fn both_ways(chunks: [List<Int>], slice: Slice, values: List<Int>?) -> List<List<Int>> {
  var list = ChunkedList(copy chunks), stored = copy chunks
  var layout = layout_of(chunks)
  if values is some(all) {
    slice.assign_chunked(edit list, all)
    plan = slice.plan_assign(layout, all.size)
    for part in plan.parts {
      if part.chunk == stored.size { stored.push([]) }
      part.assign(edit stored[part.chunk], all)
    }

    layout.update(plan)
  } else {
    slice.delete_chunked(edit list)
    plan = slice.plan_delete(layout)
    for part in plan.parts { part.delete(edit stored[part.chunk]) }
    layout.update(plan)
  }

  expect_true_layout(list)
  expect list.chunks == stored and list.layout.sizes() == layout.sizes()
  stored
}

fn of_five(slice: Slice, values: List<Int>?) -> List<List<Int>> {
  both_ways(five_chunks(), slice, values)
}

test of_five {
  Slice { step: -3 }, [1, 2, 3]                => [[10, 3, 12], [], [13], [2, 15], [16, 1]]
  Slice { start: 2, stop: 7 }, none            => [[10, 11], [], [], [], [17]]
  Slice { step: -2 }, none                     => [[10, 12], [], [], [14], [16]]
  Slice { start: 2, stop: 7 }, [1, 2]          => [[10, 11, 1], [], [2], [], [17]]
  Slice { start: 2, stop: 5 }, [1, 2, 3, 4, 5] => [[10, 11, 1], [], [2], [3, 4, 5, 15], [16, 17]]
  Slice { start: 3, stop: 3 }, [1, 2]          => [[10, 11, 12, 1, 2], [], [13], [14, 15], [16, 17]]
  Slice { start: 5, stop: 2 }, [1, 2]          => [[10, 11, 12], [], [13], [14, 1, 2, 15], [16, 17]]
  Slice { start: 99 }, [1, 2]                  => [[10, 11, 12], [], [13], [14, 15], [16, 17, 1, 2]]
}

test both_ways {
  [[], [10]], Slice { start: 0, stop: 0 }, [1, 2] => [[1, 2], [10]]
  [[10], []], Slice { start: 1 }, [1, 2]          => [[10, 1, 2], []]
  [], Slice {}, [1, 2]                            => [[1, 2]]
  [], Slice {}, []                                => []
  [], Slice {}, none                              => []
}

test "a read after a deletion uses the new sizes" {
  var list = ChunkedList(five_chunks())
  expect Slice { step: -3 }.read_chunked(list) == [17, 14, 11]
  Slice { start: 2, stop: 7 }.delete_chunked(edit list)
  expect list.layout.chunk_count() == 5 and list.layout.sizes() == [2, 0, 0, 0, 1]
  expect Slice { step: -1 }.read_chunked(list) == [17, 11, 10]
}

test "emptied chunks stay, and appended values join the last item or else chunk 0" {
  var list = ChunkedList<Int>([[10, 11], [12], [13, 14]])
  Slice { start: -2 }.delete_chunked(edit list)
  Slice { start: list.length() }.assign_chunked(edit list, [1])
  expect list.chunks == [[10, 11], [12, 1], []] and list.layout.sizes() == [2, 2, 0]
  Slice {}.delete_chunked(edit list)
  for number in [2, 3] {
    Slice { start: list.length() }.assign_chunked(edit list, [number])
  }

  expect list.chunks == [[2, 3], [], []] and list.layout.sizes() == [2, 0, 0]
  expect list.layout.chunk_count() == 3 and list.layout.size_of(2) == 0
  expect list.layout.size_of(3) is none
}

test "a rolling log ends up in one chunk, until it's chunked afresh" {
  var log = ChunkedList<Int>([[10, 11], [12, 13], [14, 15]])
  for next in [16, 18, 20] {
    Slice { stop: 2 }.delete_chunked(edit log)
    Slice { start: log.length() }.assign_chunked(edit log, [next, next + 1])
  }

  expect log.chunks == [[], [], [16, 17, 18, 19, 20, 21]]
  items = log.into_chunks().flatten()
  log = ChunkedList(items.chunks(4).map(chunk => copy chunk))
  expect log.chunks == [[16, 17, 18, 19], [20, 21]] and log.layout.sizes() == [4, 2]
}

test "only values give a list its first chunk, which then stays" {
  var list = ChunkedList<Int>([])
  Slice {}.assign_chunked(edit list, [])
  Slice.delete_many_chunked([Slice {}], edit list)
  expect list.chunks == [] and list.layout.chunk_count() == 0
  Slice { start: 5, stop: 9 }.assign_chunked(edit list, [1, 2])
  expect list.chunks == [[1, 2]] and list.layout.sizes() == [2]
  Slice {}.delete_chunked(edit list)
  expect list.chunks == [[]] and list.layout.sizes() == [0]
}

test "a call that's refused changes nothing" {
  var list = ChunkedList(five_chunks())
  expect Slice { step: -3 }.assign_chunked(edit list, [1, 2]) fails WrongCount {
    selected: 3,
    given: 2,
  }

  expect Slice { start: 2, stop: 5 }.resolve(8).assign_chunked(edit list, [1, 2]) fails WrongCount {
    selected: 3,
    given: 2,
  }

  too_far = Slice { start: 2, stop: 9 }.resolve(9)
  expect too_far.read_chunked(list) fails OutOfRange { position: 8, length: 8 }
  expect too_far.delete_chunked(edit list) fails OutOfRange { position: 8, length: 8 }
  expect too_far.assign_chunked(edit list, [1, 2]) fails OutOfRange { position: 8, length: 8 }
  expect list.chunks == five_chunks()
  expect_true_layout(list)
}

test "every small edit puts items where the plain version does" {
  for sizes in small_layouts {
    for slice in slices_within(4) {
      var deleted = ChunkedList(labeled(sizes))
      slice.delete_chunked(edit deleted)
      expect deleted.chunks == edited(sizes, slice, 0)
      expect_true_layout(deleted)
      for count in value_counts(slice, sizes.sum()) {
        var assigned = ChunkedList(labeled(sizes))
        slice.assign_chunked(edit assigned, labeled_values(count))
        expect assigned.chunks == edited(sizes, slice, count)
        expect_true_layout(assigned)
      }
    }
  }
}

test "any series of edits matches a plain list" (
  chunks: [List<Text>],
  changes: [(Edit, SmallSlice, u8)],
) {
  var list = ChunkedList(copy chunks), plain = chunks.flat_map(chunk => chunk)
  for number, (kind, small, given) in changes {
    slice = kind.target(small.slice())
    expect slice.read_chunked(list) == slice.read(plain)
    expect slice.resolve(plain.size).read_chunked(list) == slice.read(plain)
    values = List.filled_by(kind.value_count(slice, plain.size, given), i => "{number}.{i}")
    kind.make(edit list, slice, values)
    if kind.is_deletion { slice.delete(edit plain) } else { slice.assign(edit plain, values) }
    expect list.chunks.flat_map(chunk => chunk) == plain
    expect_true_layout(list)
  }
}

test "items that can't be copied can be deleted, and taken back" {
  var list = ChunkedList([tickets(3), tickets(3, first: 3)])
  Slice { step: -3 }.delete_chunked(edit list)
  Slice { start: 1, stop: 3 }.resolve(list.length()).delete_chunked(edit list)
  expect_true_layout(list)
  expect list.into_chunks().map(numbers) == [[0], [4]]
}

test "items may be borrowed" {
  text = "one two,three four".upper_ascii()
  var list = ChunkedList(text.split(',').map(half => half.words().list()))
  Slice { start: 1, stop: 3 }.assign_chunked(edit list, text.words().list())
  Slice { stop: 1 }.delete_chunked(edit list)
  expect Slice { step: -1 }.read_chunked(list).join("/") == "FOUR/FOUR/TWO,THREE/ONE"
}
