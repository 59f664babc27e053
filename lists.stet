// Reads and edits ordinary lists. A Slice adapts to any list, while a Selection has to fit it.

part of slices

// An assignment had the wrong number of values.
pub data WrongCount { selected: Int, given: Int }

WrongCount is Shown {
  fn text(self) -> LogLine { "can't assign {@given} values to {@selected} positions" }
}

// Returns copies of the selected items, in the slice's order.
pub fn Slice.read<T: Copy>(self, items: [T]) -> List<T> {
  claim @resolve(items.size).reads_as(items, result)

  @resolve(items.size).gather(items)
}

// Returns copies of the selected items, in the selection's order.
pub fn Selection.read<T: Copy>(self, items: [T]) -> List<T> fails OutOfRange {
  claim succeeds == @fits(items.size)
  claim if succeeds { @reads_as(items, result) }

  @check_fits(items.size)
  @gather(items)
}

fn Selection.gather<T: Copy>(self, items: [T]) -> List<T> {
  proved require @fits(items.size)
  claim @reads_as(items, result)

  List.filled_by(@count, index => items[@at(index)])
}

// Replaces the selected items with the values, in the slice's order. If the step is 1 there may be
// any number of values, and the list grows or shrinks. Any other step needs one for each position.
pub fn Slice.assign<T: Copy>(self, edit items: List<T>, values: [T]) fails WrongCount {
  from values

  spec selection = @resolve(old items.size)
  spec start = min(@walk(old items.size, 0), old items.size)

  claim succeeds == (@step == 1 or values.size == selection.count)
  claim if fails {
    identical(items, old items)
  } else if @step == 1 {
    identical(items, (old items)[..start] + values + (old items)[start + selection.count..])
  } else {
    selection.assigns_as(old items, values, items)
  }

  if @step == 1 {
    (from, to) = @bounds(items.size)
    items.replace_range(from, max(from, to), copy values)
  } else {
    @resolve(items.size).scatter(edit items, values)
  }
}

// Replaces each selected item with the value at the same index. The list's length never changes.
pub fn Selection.assign<T: Copy>(self, edit items: [T], values: [T]) fails OutOfRange | WrongCount {
  from values

  claim succeeds == (@fits(items.size) and values.size == @count)
  claim if succeeds { @assigns_as(old items, values, items) } else { identical(items, old items) }

  @check_fits(items.size)
  @scatter(edit items, values)
}

fn Selection.scatter<T: Copy>(self, edit items: [T], values: [T]) fails WrongCount {
  from values

  proved require @fits(items.size)
  claim succeeds == (values.size == @count)
  claim if succeeds { @assigns_as(old items, values, items) } else { identical(items, old items) }

  if values.size != @count { fail WrongCount { selected: @count, given: values.size } }
  for index, value in values {
    invariant every i in 0..index { identical(items[@position(i)], values[i]) }
    invariant every at in 0..items.size { @selects(at) or identical(items[at], (old items)[at]) }

    items[@at(index)] = value
  }
}

// `answer` is the items at the selected positions, in order.
pub spec fn Selection.reads_as<T: Exact>(self, items: [T], answer: [T]) -> Bool {
  answer.size == @count and every i in 0..@count {
    0 <= @position(i) < items.size and identical(answer[i], items[@position(i)])
  }
}

// `after` has the values at the selected positions, and is the same as `before` everywhere else.
pub spec fn Selection.assigns_as<T: Exact>(self, before: [T], values: [T], after: [T]) -> Bool {
  after.size == before.size
    and @reads_as(after, values)
    and every at in 0..after.size { @selects(at) or identical(after[at], before[at]) }
}
