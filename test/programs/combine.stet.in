// Composes, intersects and plans, with no list of items.

import ./input
import local/slices { Chunks, Slice }

fn main() {
  bytes = input.bytes()
  thirds = Slice { step: -3 }.resolve(bytes.size)
  composed = thirds.then(Slice { start: 1 })
  common = thirds.intersect(Slice { step: 2 }.resolve(bytes.size))
  pieces = Chunks([5, 0, 8]).plan(thirds)
  Console.print("{composed.positions()} {common.positions()} {pieces.map(piece => piece.chunk)}")
}

// Input: a b c d e f g
// Output:
// [9, 6, 3, 0] [12, 6, 0] [2, 0]
