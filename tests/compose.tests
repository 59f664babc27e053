import slices { Slice }
import ./model { SmallLength, SmallSlice, selected, slices_within }

test "the middle of every third item, backward" {
  composed = Slice { step: -3 }.resolve(10).then(Slice { start: 1, stop: -1 })
  expect composed.positions() == [6, 3]
  expect composed.slice() == Slice { start: 6, stop: 2, step: -3 }
}

test "composing agrees with slicing twice" (outer: SmallSlice, length: SmallLength) {
  positions = selected(outer.slice(), length)
  for inner in slices_within(3) {
    expected = selected(inner, positions.size).map(index => positions[index])
    expect outer.slice().resolve(length).then(inner).positions() == expected
  }
}

test "steps whose product would overflow compose to one position" {
  huge = Slice { start: 1, step: 1 << 60 }
  expect huge.resolve(Int.max_value()).then(huge).positions() == [(1 << 60) + 1]
}

test "a selection can be searched, reversed and written as a slice" {
  for slice in slices_within(6) {
    selection = slice.resolve(5)
    positions = selected(slice, 5)
    for position in -2..8 {
      expect selection.find(position) == positions.find(position)
      expect selection.has(position) == positions.has(position)
    }

    expect selection.reversed().positions() == positions.reversed()
    expect selection.ascending().positions() == positions.sorted()
    for length in [5, 9] { expect selected(selection.slice(), length) == positions }
  }
}
