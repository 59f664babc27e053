// Evenly spaced positions, held as three numbers however many there are.

part of slices

// `count` positions, of which each is `step` after the one before.
pub type Selection {
  pub readonly first: Length,
  pub readonly step: Step,
  pub readonly count: Length,
}
  // Every position is one that some Length has.
  claim @first < Int.max_value() and 0 <= @position(max(@count - 1, 0)) < Int.max_value()
  // There's one way to write each selection, so `==` compares positions and their order.
  claim if @count <= 1 { @step == 1 }
  claim if @count == 0 { @first == 0 }

Selection is Equal

fn Selection.of(first: Int, step: Int, count: Length) -> Selection {
  proved require count == 0 or 0 <= first < Int.max_value()
  proved require count <= 1 or (step != 0 and 0 <= first + (count - 1) * step < Int.max_value())

  Selection {
    first: if count > 0 { first } else { 0 },
    step: if count > 1 { step } else { 1 },
    count,
  }
}

// Returns the position that comes at this index, counting from 0, or none if there isn't one.
pub fn Selection.get(self, index: Int) -> Length? {
  claim (result is not none) == (0 <= index < @count)
  claim if result is some(position) { position == @position(index) }

  if 0 <= index < @count { @at(index) } else { none }
}

fn Selection.at(self, index: Int) -> Length {
  proved require 0 <= index < @count
  claim result == @position(index)

  @first + index * @step
}

// Whether a list of this length has every position.
pub fn Selection.fits(self, length: Length) -> Bool {
  claim result == every i in 0..@count { @position(i) < length }

  @count == 0 or max(@first, @at(@count - 1)) < length
}

// Lists the positions in order.
pub fn Selection.positions(self) -> List<Int> {
  claim result.size == @count and every i in 0..@count { result[i] == @position(i) }

  List.filled_by(@count, index => @at(index))
}

// The position at an index, as claims refer to it.
pub spec fn Selection.position(self, index: Int) -> Int { @first + index * @step }
