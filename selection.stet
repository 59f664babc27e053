// Evenly spaced positions, held as three numbers however many there are.

part of slices

// `count` positions, of which each is `step` after the one before.
pub type Selection {
  pub readonly first: Length,
  pub readonly step: Step,
  pub readonly count: Length,
}
  // Every position is one that some Length has.
  claim @first < max_length and 0 <= @position(max(@count - 1, 0)) < max_length
  // There's one way to write each selection, so `==` compares positions and their order.
  claim if @count <= 1 { @step == 1 }
  claim if @count == 0 { @first == 0 }

Selection is Equal

// A selection was used on too few items. `position` is its highest.
pub data OutOfRange { position: Int, length: Int }

OutOfRange is Shown {
  fn text(self) -> LogLine {
    "position {@position} is selected, but the length is {@length}"
  }
}

fn Selection.of(first: Int, step: Int, count: Length) -> Selection {
  proved require count == 0 or 0 <= first < max_length
  proved require count <= 1 or (step != 0 and 0 <= first + (count - 1) * step < max_length)

  Selection {
    first: if count > 0 { first } else { 0 },
    step: if count > 1 { step } else { 1 },
    count,
  }
}

fn Selection.empty() -> Selection { Selection { first: 0, step: 1, count: 0 } }

// Returns the position that comes at this index, counting from 0, or none if there isn't one.
pub fn Selection.get(self, index: Int) -> Length? {
  claim (result is not none) == (0 <= index < @count)
  claim if result is some(position) { position == @position(index) }

  if 0 <= index < @count { @at(index) } else { none }
}

fn Selection.at(self, index: Int) -> Length {
  proved require 0 <= index < @count
  claim result == @position(index)

  @first + index * @step
}

// Returns the index at which a position is selected, or none if it isn't.
pub fn Selection.find(self, position: Int) -> Length? {
  claim (result is not none) == @selects(position)
  claim if result is some(index) { index < @count and @position(index) == position }

  if position < 0 { return none }
  index = (position - @first) / @step
  if @get(index) == position { index } else { none }
}

pub fn Selection.has(self, position: Int) -> Bool {
  claim result == @selects(position)

  @find(position) is not none
}

// Whether a list of this length has every position.
pub fn Selection.fits(self, length: Length) -> Bool {
  claim result == @lies_within(length)

  @count == 0 or max(@first, @at(@count - 1)) < length
}

// Refuses a selection that was resolved against a longer list, since leaving out its missing
// positions would silently lose items.
fn Selection.check_fits(self, length: Length) fails OutOfRange {
  claim succeeds == @fits(length)
  claim if fails OutOfRange(failure) { @is_overrun(length, failure) }

  if not @fits(length) {
    fail OutOfRange { position: max(@first, @at(@count - 1)), length }
  }
}

// Lists the positions in order. That takes memory for each one, so if the length came from outside,
// check `count` first or use `get`.
pub fn Selection.positions(self) -> List<Int> {
  claim result.size == @count and every i in 0..@count { result[i] == @position(i) }

  List.filled_by(@count, index => @at(index))
}

// Slices this selection as if it were a list. Applying the result is the same as applying this
// selection and then `inner`.
pub fn Selection.then(self, inner: Slice) -> Selection {
  spec chosen = inner.resolve(@count)

  claim result.count == chosen.count
  claim every i in 0..result.count { result.position(i) == @position(chosen.position(i)) }

  @pick(inner.resolve(@count))
}

// Returns the positions that come at these indexes.
fn Selection.pick(self, indexes: Selection) -> Selection {
  proved require indexes.lies_within(@count)
  claim result.count == indexes.count
  claim every i in 0..result.count { result.position(i) == @position(indexes.position(i)) }

  if indexes.count == 0 { return indexes }
  first = @at(indexes.first)
  if indexes.count == 1 { return Selection.of(first, 1, 1) }
  Selection.of(first, @at(indexes.at(1)) - first, indexes.count)
}

// Returns the same positions in the opposite order.
pub fn Selection.reversed(self) -> Selection {
  claim result.count == @count
  claim every i in 0..@count { result.position(i) == @position(@count - 1 - i) }

  if @count <= 1 { self } else { Selection.of(@at(@count - 1), -@step, @count) }
}

// Returns the same positions, lowest first.
pub fn Selection.ascending(self) -> Selection {
  claim result.step > 0 and result.count == @count
  claim every position: Int { result.selects(position) == @selects(position) }

  if @step > 0 { self } else { @reversed() }
}

// Returns a slice that selects these positions from any list that has them all.
pub fn Selection.slice(self) -> Slice {
  claim every length: Length {
    if @fits(length) { result.resolve(length) == self }
  }

  if @count == 0 { return Slice { start: 0, stop: 0 } }
  stop = @at(@count - 1) + @step.sign()

  // A stop of -1 would count from the end, so running back to the first item needs an open end.
  Slice { start: @first, stop: if stop >= 0 { stop } else { none }, step: @step }
}

// The position at an index, as claims refer to it.
pub spec fn Selection.position(self, index: Int) -> Int { @first + index * @step }

// Whether some index has this position.
pub spec fn Selection.selects(self, position: Int) -> Bool {
  any index in 0..@count { @position(index) == position }
}

// What `fits` answers. A `proved require` has to say this instead, since one that calls `fits`
// assumes that the call returns, and an importer then can't use it to rule out a panic or a hang.
pub spec fn Selection.lies_within(self, length: Int) -> Bool {
  every i in 0..@count { @position(i) < length }
}

// The failure holds this length and the highest selected position, which a list of that length
// doesn't have.
pub spec fn Selection.is_overrun(self, length: Int, failure: OutOfRange) -> Bool {
  failure.length == length
    and failure.position >= length
    and @selects(failure.position)
    and every i in 0..@count { @position(i) <= failure.position }
}
