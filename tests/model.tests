// A plain version of slicing, which walks through the positions, and the inputs that tests share.

import slices { Length, Slice }

// Small numbers, so that generated slices often overlap, and often reach past an end.
pub type SmallLength = Int where 0 <= it <= 60
pub type SmallBound = Int where -70 <= it <= 70
pub type SmallStep = Int where -12 <= it <= 12 and it != 0
pub data SmallSlice { start: SmallBound?, stop: SmallBound?, step: SmallStep }

// A chunk's size. It's small so that chunks are often empty, and a slice often crosses several.
pub type SmallSize = Int where 0 <= it <= 9

pub fn SmallSlice.slice(self) -> Slice {
  Slice { start: @start.map(n => Int(n)), stop: @stop.map(n => Int(n)), step: @step }
}

// Passes every position in the slice's direction, and keeps each step's worth between the bounds.
pub fn selected(slice: Slice, length: Length) -> List<Int> {
  direction = slice.step.sign()
  start = slice.start.map(n => if n < 0 { n + length } else { n })
  stop = slice.stop.map(n => if n < 0 { n + length } else { n })
  var positions = List<Int>(), passed = 0
  for i in 0..length {
    position = if direction > 0 { i } else { length - 1 - i }
    if start is some(bound) and (i128(position) - bound) * direction < 0 { continue }
    if stop is some(bound) and (i128(position) - bound) * direction >= 0 { break }
    if passed % slice.step == 0 { positions.push(position) }
    passed += 1
  }

  positions
}

// Every slice whose bounds and step are no further from 0 than `reach`.
pub fn slices_within(reach: Int) -> List<Slice> {
  var bounds: List<Int?> = [none], all = List<Slice>()
  for bound in -reach..=reach { bounds.push(bound) }
  for start in bounds {
    for stop in bounds {
      for step in -reach..=reach {
        if step != 0 { all.push(Slice { start, stop, step }) }
      }
    }
  }

  all
}

// Takes the items one by one, and keeps those that none of the slices would select alone.
pub fn unselected_positions(slices: [Slice], length: Length) -> List<Int> {
  doomed = slices.flat_map(slice => selected(slice, length))
  List.filled_by(length, position => position).filter(position => not doomed.has(position))
}
