// Reads and edits ordinary lists. A Slice adapts to any list, while a Selection has to fit it.

part of slices

// An assignment had the wrong number of values.
pub data WrongCount { selected: Int, given: Int }

WrongCount is Shown {
  fn text(self) -> LogLine {
    "each position needs one value: {@selected} selected, {@given} given"
  }
}

// Returns copies of the selected items, in the slice's order.
pub fn Slice.read<T: Copy>(self, items: [T]) -> List<T> {
  claim @resolve(items.size).reads_as(items, result)

  @resolve(items.size).gather(items)
}

// Returns copies of the selected items, in the selection's order.
pub fn Selection.read<T: Copy>(self, items: [T]) -> List<T> fails OutOfRange {
  claim succeeds == @fits(items.size)
  claim if succeeds { @reads_as(items, result) }
  claim if fails OutOfRange(failure) { @is_overrun(items.size, failure) }

  @check_fits(items.size)
  @gather(items)
}

fn Selection.gather<T: Copy>(self, items: [T]) -> List<T> {
  proved require @lies_within(items.size)
  claim @reads_as(items, result)

  List.filled_by(@count, index => items[@at(index)])
}

// Replaces the selected items with the values, in the slice's order. If the step is 1 there may be
// any number of values, and the list grows or shrinks. Any other step needs one for each position.
pub fn Slice.assign<T: Copy>(self, edit items: List<T>, values: [T]) fails WrongCount {
  from values

  spec selection = @resolve(old items.size)
  spec start = min(@walk(old items.size, 0), old items.size)

  claim succeeds == (@step == 1 or values.size == selection.count)
  claim if fails WrongCount { selected, given } {
    selected == selection.count and given == values.size
  }

  claim if fails {
    identical(items, old items)
  } else if @step == 1 {
    identical(items, (old items)[..start] + values + (old items)[start + selection.count..])
  } else {
    selection.assigns_as(old items, values, items)
  }

  if @step == 1 {
    (from, to) = @bounds(items.size)
    items.replace_range(from, max(from, to), copy values)
  } else {
    targets = @resolve(items.size)
    targets.check_count(values.size)
    targets.scatter(edit items, values)
  }
}

// Replaces each selected item with the value at the same index. The list's length never changes.
pub fn Selection.assign<T: Copy>(self, edit items: [T], values: [T]) fails OutOfRange | WrongCount {
  from values

  claim succeeds == (@fits(items.size) and values.size == @count)
  claim if succeeds { @assigns_as(old items, values, items) } else { identical(items, old items) }

  // A selection that doesn't fit is reported first, whatever the number of values.
  claim (fails OutOfRange(_)) == not @fits(items.size)
  claim if fails OutOfRange(failure) { @is_overrun(items.size, failure) }
  claim if fails WrongCount { selected, given } { selected == @count and given == values.size }

  @check_fits(items.size)
  @check_count(values.size)
  @scatter(edit items, values)
}

fn Selection.check_count(self, value_count: Length) fails WrongCount {
  claim succeeds == (value_count == @count)

  if value_count != @count { fail WrongCount { selected: @count, given: value_count } }
}

fn Selection.scatter<T: Copy>(self, edit items: [T], values: [T]) {
  from values

  proved require @lies_within(items.size) and values.size == @count
  claim @assigns_as(old items, values, items)

  for index, value in values { items[@at(index)] = value }
}

// Removes the selected items. The others keep their order.
pub fn Slice.delete<T>(self, edit items: List<T>) {
  claim identical(items, @resolve(old items.size).unselected(old items))

  @resolve(items.size).remove_from(edit items)
}

// Removes the selected items. The others keep their order.
pub fn Selection.delete<T>(self, edit items: List<T>) fails OutOfRange {
  claim succeeds == @fits(old items.size)
  claim if fails OutOfRange(failure) { @is_overrun(old items.size, failure) }
  claim identical(items, if succeeds { @unselected(old items) } else { old items })

  @check_fits(items.size)
  @remove_from(edit items)
}

// Adjacent items are removed in one move. Others take one pass from the lowest selected position,
// in which swapping carries them to the end, so nothing is copied or allocated.
fn Selection.remove_from<T>(self, edit items: List<T>) {
  proved require @lies_within(items.size)
  claim items.size == old items.size - @count
  claim identical(items, @unselected(old items))

  if @count == 0 { return }
  targets = @ascending()
  if targets.step == 1 {
    (from, to) = (targets.first, targets.first + targets.count)
    proof selects_by_remainder(targets)
    prove targets.selects(to - 1)
    proof only_range_selected(self, items, from, to)
    items.remove_range(from, to)
    return
  }

  proof none_selected_before(self, items, targets.first)
  var removed = 0
  for at in targets.first..items.size {
    invariant items.size == old items.size and 0 <= removed <= targets.count and removed <= at
    invariant removed == 0 or targets.position(removed - 1) < at
    invariant removed == targets.count or at <= targets.position(removed)
    invariant identical(items[..at - removed], @unselected((old items)[..at]))
    invariant every i in at..items.size { identical(items[i], (old items)[i]) }

    if targets.get(removed) == at { removed += 1 } else { items.swap(at - removed, at) }
  }

  items.truncate(items.size - removed)
}

// `answer` is the items at the selected positions, in order.
pub spec fn Selection.reads_as<T: Exact>(self, items: [T], answer: [T]) -> Bool {
  answer.size == @count and every i in 0..@count {
    0 <= @position(i) < items.size and identical(answer[i], items[@position(i)])
  }
}

// `after` has the values at the selected positions, and is the same as `before` everywhere else.
pub spec fn Selection.assigns_as<T: Exact>(self, before: [T], values: [T], after: [T]) -> Bool {
  after.size == before.size
    and @reads_as(after, values)
    and every at in 0..after.size { @selects(at) or identical(after[at], before[at]) }
}

// The items whose positions aren't selected, in order.
pub spec fn Selection.unselected<T: Exact>(self, items: [T]) -> [T] {
  if items.is_empty() { return [] }
  last = items.size - 1
  @unselected(items[..last]) + if @selects(last) { [] } else { [items[last]] }
}

proof fn none_selected_before<T: Exact>(selection: Selection, items: [T], end: Int) {
  require 0 <= end <= items.size, every at in 0..end { not selection.selects(at) }
  claim identical(selection.unselected(items[..end]), items[..end])
  decreases end

  if end > 0 { none_selected_before(selection, items, end - 1) }
}

// If just one range is selected, what's left is the items on either side of it.
proof fn only_range_selected<T: Exact>(selection: Selection, items: [T], from: Int, to: Int) {
  require 0 <= from <= to <= items.size
  require every at in 0..items.size { selection.selects(at) == (from <= at < to) }
  claim identical(selection.unselected(items), items[..from] + items[to..])
  decreases items.size

  last = items.size - 1
  if last >= 0 {
    only_range_selected(selection, items[..last], min(from, last), min(to, last))
  }
}
