// Selections and plans are values, so a caller can keep one and use it on something other than
// what it was made for.

import slices { Chunks, OutOfRange, Slice }

test "a selection keeps its positions as the list changes" {
  evens = Slice { step: 2 }.resolve(5)
  var items: List<Int> = [10, 11, 12, 13, 14, 15, 16]
  expect evens.read(items) == [10, 12, 14]
  Slice { stop: 2 }.delete(edit items)
  expect evens.read(items) == [12, 14, 16]
  evens.delete(edit items)
  expect items == [13, 15]
  expect evens.delete(edit items) fails OutOfRange { position: 4, length: 2 }
  expect items == [13, 15] and evens.slice().read(items) == [13]
}

test "selections from different lengths can be intersected" {
  (thirds, evens) = (Slice { step: -3 }.resolve(20), Slice { step: 2 }.resolve(11))
  expect thirds.intersect(evens).positions() == [10, 4]
  expect evens.intersect(thirds).positions() == [4, 10]
}

test "a layout takes any plan whose length and named chunks match, and checks the length first" {
  plan = Slice { start: 2, stop: 3 }.plan_delete(Chunks([2, 2, 2]))
  var matching = Chunks([1, 2, 3]), longer = Chunks([2, 3, 2]), uneven = Chunks([2, 3, 1])
  matching.update(plan)
  expect matching.sizes() == [1, 1, 3]
  expect longer.update(plan) fails :length(6)
  expect uneven.update(plan) fails :chunk(1)
  expect longer.sizes() == [2, 3, 2] and uneven.sizes() == [2, 3, 1]
}

test "a plan that creates chunk 0 also suits a layout whose chunks are all empty" {
  var empty = Chunks([0, 0, 0]), chunkless = Chunks([])
  plan = Slice {}.plan_assign(chunkless, 2)
  empty.update(plan)
  chunkless.update(plan)
  expect empty.sizes() == [2, 0, 0] and chunkless.sizes() == [2]
  expect chunkless.update(plan) fails :length(0)
}
