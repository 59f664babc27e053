import slices { Chunks, OutOfRange, Slice }
import ./model { SmallSize, SmallSlice, selected, slices_within }

// A piece, with its positions listed.
data PlainPiece { chunk: Int, within: List<Int>, offset: Int }

fn planned(sizes: [Int], slice: Slice) -> List<PlainPiece> {
  layout = Chunks(sizes)
  layout.plan(slice.resolve(layout.length())).map(piece => {
    PlainPiece { chunk: piece.chunk, within: piece.within.positions(), offset: piece.offset }
  })
}

// Labels every item with its chunk, and then groups the selected ones.
fn plain_plan(sizes: [Int], slice: Slice) -> List<PlainPiece> {
  var homes = List<(Int, Int)>(), pieces = List<PlainPiece>()
  for chunk, size in sizes {
    for place in 0..size { homes.push((chunk, place)) }
  }

  for offset, position in selected(slice, homes.size) {
    (chunk, place) = homes[position]
    if pieces.last()?.chunk != chunk { pieces.push(PlainPiece { chunk, within: [], offset }) }
    pieces[pieces.size - 1].within.push(place)
  }

  pieces
}

test "every third item backward skips the chunks that hold none" {
  expect planned([4, 0, 2, 1, 3], Slice { step: -3 }) == [
    PlainPiece { chunk: 4, within: [2], offset: 0 },
    PlainPiece { chunk: 3, within: [0], offset: 1 },
    PlainPiece { chunk: 0, within: [3, 0], offset: 2 },
  ]
}

test "every small slice is planned as the plain version does it" {
  layouts: List<List<Int>> = [[], [0, 0], [7], [1, 1, 1, 1], [0, 3, 0, 0, 1, 4, 0]]
  for sizes in layouts {
    for slice in slices_within(6) { expect planned(sizes, slice) == plain_plan(sizes, slice) }
  }
}

test "any chunks are planned as the plain version does it" (sizes: [SmallSize], slice: SmallSlice) {
  widened = sizes.map(size => Int(size))
  expect planned(widened, slice.slice()) == plain_plan(widened, slice.slice())
}

test "a layout tells how many chunks it has, and each one's size" (sizes: [SmallSize]) {
  layout = Chunks(sizes.map(size => Int(size)))
  expect layout.chunk_count() == sizes.size and layout.sizes() == sizes.map(size => Int(size))
  for chunk, size in sizes { expect layout.size_of(chunk) == Int(size) }
  for chunk in [Int.min_value(), -1, sizes.size, Int.max_value()] {
    expect layout.size_of(chunk) is none
  }
}

test "huge chunks are planned without walking through them" {
  layout = Chunks([1 << 62, (1 << 62) - 1])
  pieces = layout.plan(Slice { step: -2 }.resolve(layout.length()))
  expect pieces.map(piece => (piece.within.first, piece.within.count, piece.offset))
    == [((1 << 62) - 2, 1 << 61, 0), ((1 << 62) - 2, 1 << 61, 1 << 61)]
}

test "sizes that no list has are refused" {
  expect Chunks([3, -1]) fails :negative_size(1)
  expect Chunks([Int.max_value(), 1]) fails :too_long
}

test "the failure is about the first chunk that's wrong" {
  expect Chunks([-7]) fails :negative_size(0)
  expect Chunks([5, 0, 4, -9, 8, -2]) fails :negative_size(3)
  expect Chunks([Int.max_value(), 0, Int.min_value(), 1]) fails :negative_size(2)
  expect Chunks([Int.max_value(), 1, -1]) fails :too_long
}

test "a selection that reaches past the chunks is refused" {
  expect Chunks([2, 3]).plan(Slice {}.resolve(6)) fails OutOfRange { position: 5, length: 5 }
  for step in [4, -4] {
    selection = Slice { step }.resolve(9)
    expect Chunks([2, 3]).plan(selection) fails OutOfRange { position: 8, length: 5 }
  }
}
