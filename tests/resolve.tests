import slices { Length, Slice, Step }
import ./model { selected, slices_within }

fn of_ten(slice: Slice) -> List<Int> { slice.resolve(10).positions() }

// These answers are Python's.
test of_ten {
  Slice {}                                => [0, 1, 2, 3, 4, 5, 6, 7, 8, 9]
  Slice { step: -3 }                      => [9, 6, 3, 0]
  Slice { start: -3 }                     => [7, 8, 9]
  Slice { start: 1, stop: -1, step: 4 }   => [1, 5]
  Slice { start: -99, stop: 99, step: 4 } => [0, 4, 8]
  Slice { start: 99, step: -4 }           => [9, 5, 1]
  Slice { start: 3, stop: 0, step: -1 }   => [3, 2, 1]
  Slice { start: 2, stop: -11, step: -1 } => [2, 1, 0]
  Slice { start: 3, stop: -1, step: -1 }  => []
  Slice { start: -11, step: -1 }          => []
  Slice { start: 7, stop: 2 }             => []
}

test "every small slice selects what the plain version does" {
  for slice in slices_within(8) {
    for length in 0..=6 {
      expect slice.resolve(length).positions() == selected(slice, length)
    }
  }
}

test "a slice with any numbers selects what the plain version does" (slice: Slice, length: u8) {
  expect slice.resolve(length).positions() == selected(slice, length)
}

test "the most extreme numbers don't overflow" {
  (least, most) = (Int.min_value(), Int.max_value())
  expect Slice { start: least, stop: most }.resolve(most).count == most
  expect Slice { start: most, stop: least, step: -1 }.resolve(most).get(most - 1) == 0
  expect Slice { step: least }.resolve(most).positions() == [most - 1]
  expect Slice { step: most - 1 }.resolve(most).positions() == [0, most - 1]
}

test "selections of the same positions are equal, however they were written" {
  expect Slice { start: 4, stop: 5 }.resolve(9) == Slice { start: -1, step: -7 }.resolve(5)
  expect Slice { start: 4, stop: 4 }.resolve(9) == Slice { step: -2 }.resolve(0)
  expect Slice {}.resolve(2) != Slice { step: -1 }.resolve(2)
}

test "get finds nothing outside the selection" {
  selection = Slice { step: -3 }.resolve(10)
  expect selection.get(1) == 6 and selection.get(-1) is none and selection.get(4) is none
}

expect Step.of(0) is none and Length.of(-1) is none
