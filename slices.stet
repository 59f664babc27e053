// Start, stop and step selections as values.
//
// A Slice is a request, such as "every third item, backward from the end". Resolving it against a
// length gives a Selection, which is the positions that it means there.

pub module

must not panic

part selection
part intersection
part lists
part chunks
part pieces
part plans
part carrying_out
part chunked_list
part deleting_many
part merging
part marks
part lemmas/plans
part lemmas/joining
part lemmas/marks

// A number of items. They needn't be in memory, so this goes further than a Size does.
pub type Length = Int where it >= 0

// Claims and preconditions have to name this, and not call `Int.max_value()`. If a proof rests on
// that call, the release of a program that reads input doesn't accept it.
const max_length = Int.max_value()

// The distance from one position to the next. A negative step runs backward.
pub type Step = Int where it != 0

// Python's `items[start:stop:step]`. A negative start or stop counts from the end, and one that's
// left out runs to the end in the step's direction. The stop itself is never selected.
pub data Slice { start: Int? = none, stop: Int? = none, step: Step = 1 }

// Returns the positions that this slice selects among `length` items.
pub fn Slice.resolve(self, length: Length) -> Selection {
  // It goes from the start by steps, and ends only when the next step would reach the stop.
  claim every i in 0..result.count { result.position(i) == @walk(length, i) }
  claim every i in 0..result.count { @is_before_stop(length, result.position(i)) }
  claim not @is_before_stop(length, @walk(length, result.count))

  // It never selects a position that doesn't exist.
  claim result.fits(length)

  (start, stop) = @bounds(length)
  count = if @step > 0 {
    if start < stop { (stop - start - 1) / @step + 1 } else { 0 }
  } else {
    if start > stop { (stop - start + 1) / @step + 1 } else { 0 }
  }

  Selection.of(start, @step, count)
}

// Returns the start and the stop as positions. Going backward, -1 stands for "before the first".
fn Slice.bounds(self, length: Length) -> (Int, Int) {
  (from, to) = if @step > 0 { (0, length) } else { (length - 1, -1) }
  (low, high) = (min(from, to), max(from, to))
  start = @start.map(bound => absolute(bound, length).clamp(low, high)) else from
  stop = @stop.map(bound => absolute(bound, length).clamp(low, high)) else to
  (start, stop)
}

fn absolute(bound: Int, length: Length) -> Int {
  if bound < 0 { bound + length } else { bound }
}

// Where a slice has got to after some steps. A start outside the list moves to the nearest item
// that lies ahead of it.
pub spec fn Slice.walk(self, length: Int, steps: Int) -> Int {
  start = match @start {
    none => if @step > 0 { 0 } else { length - 1 }
    some(bound) => if bound < 0 { length + bound } else { bound }
  }

  (if @step > 0 { max(start, 0) } else { min(start, length - 1) }) + steps * @step
}

// Whether a position is in the list, and comes before the stop in the slice's direction.
pub spec fn Slice.is_before_stop(self, length: Int, position: Int) -> Bool {
  if position < 0 or position >= length { return false }
  bound = @stop else return true
  stop = if bound < 0 { length + bound } else { bound }
  if @step > 0 { position < stop } else { position > stop }
}
