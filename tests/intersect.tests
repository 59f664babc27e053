import slices { Length, Slice }
import ./model { SmallLength, SmallSlice, selected, slices_within }

test "an intersection runs the way of its first part" {
  thirds = Slice { step: -3 }.resolve(20)
  evens = Slice { step: 2 }.resolve(20)
  expect thirds.intersect(evens).positions() == [16, 10, 4]
  expect evens.intersect(thirds).positions() == [4, 10, 16]
}

test "strides that never meet have nothing in common" {
  expect Slice { step: 4 }.resolve(99).intersect(Slice { start: 1, step: 6 }.resolve(99)).count == 0
}

test "an intersection agrees with a filter" (slice: SmallSlice, length: SmallLength) {
  positions = selected(slice.slice(), length)
  for other in slices_within(4) {
    others = selected(other, 30)
    common = slice.slice().resolve(length).intersect(other.resolve(30))
    expect common.positions() == positions.filter(position => others.has(position))
  }
}

test "strides whose common period overflows still meet once" {
  meeting = 9_000_000_000_000_000_000
  a = Slice { start: meeting % 4_294_967_311, step: 4_294_967_311 }.resolve(Int.max_value())
  b = Slice { start: meeting % 4_294_967_357, step: 4_294_967_357 }.resolve(Int.max_value())
  expect a.intersect(b).positions() == [meeting]
}

test "huge selections are intersected without walking through them" {
  length = 600_000_000_000_000_000
  common = Slice { step: 2 }.resolve(length).intersect(Slice { start: 1, step: 3 }.resolve(length))
  expect common == Slice { start: 4, step: 6 }.resolve(length)
}

test "the order of the parts only decides the direction" (a: Slice, b: Slice, length: Length) {
  (left, right) = (a.resolve(length), b.resolve(length))
  expect left.intersect(right).ascending() == right.intersect(left).ascending()
  expect left.intersect(left) == left
}
