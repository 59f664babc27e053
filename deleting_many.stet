// Deletes several slices in one call. It marks every selected item before it moves any, so the
// slices may overlap or interleave, and their order doesn't matter.

part of slices

// Removes each item that any of the slices selects in the list as it is now.
pub fn Slice.delete_many<T>(slices: [Slice], edit items: List<T>) {
  spec targets = slices.map(slice => slice.resolve(old items.size))

  claim identical(items, left_by(targets, 0, old items))

  remove_from_plain_list(resolve_each(slices, items.size), edit items)
}

// Removes each item that any of the selections has. If some don't fit, it fails as the first of
// those would alone.
pub fn Selection.delete_many<T>(selections: [Selection], edit items: List<T>) fails OutOfRange {
  claim succeeds == all_lie_within(selections, old items.size)
  claim if fails OutOfRange(failure) { is_first_overrun(selections, old items.size, failure) }
  claim identical(items, if succeeds { left_by(selections, 0, old items) } else { old items })

  check_all_fit(selections, items.size)
  remove_from_plain_list(selections, edit items)
}

// Works as `delete_many` does on a plain list. The items that stay keep their chunks.
pub fn Slice.delete_many_chunked<T>(slices: [Slice], edit list: ChunkedList<T>) {
  spec before = old list
  spec targets = slices.map(slice => slice.resolve(before.length()))

  claim identical(joined(list.chunks), left_by(targets, 0, joined(before.chunks)))
  claim before.layout.each_keeps_unselected(targets, before.chunks, list.chunks)

  list.remove_selected(resolve_each(slices, list.length()))
}

// Works as `delete_many` does on a plain list. The items that stay keep their chunks.
pub fn Selection.delete_many_chunked<T>(selections: [Selection], edit list: ChunkedList<T>)
    fails OutOfRange {
  spec before = old list

  claim succeeds == all_lie_within(selections, before.length())
  claim if fails OutOfRange(failure) { is_first_overrun(selections, before.length(), failure) }
  claim if fails { identical(list, before) }
  claim if succeeds {
    identical(joined(list.chunks), left_by(selections, 0, joined(before.chunks)))
      and before.layout.each_keeps_unselected(selections, before.chunks, list.chunks)
  }

  check_all_fit(selections, list.length())
  list.remove_selected(selections)
}

fn resolve_each(slices: [Slice], length: Length) -> List<Selection> {
  slices.map(slice => slice.resolve(length))
}

fn check_all_fit(selections: [Selection], length: Length) fails OutOfRange {
  claim succeeds == all_lie_within(selections, length)
  claim if fails OutOfRange(failure) { is_first_overrun(selections, length, failure) }

  for selection in selections { selection.check_fits(length) }
}

fn remove_from_plain_list<T>(selections: [Selection], edit items: List<T>) {
  proved require all_lie_within(selections, items.size)
  claim identical(items, left_by(selections, 0, old items))

  marks = Marks.of(selections, items.size)
  proof marks_agree(marks, items.size, selections, 0, items)
  marks.remove_from(edit items)
}

pub spec fn all_lie_within(selections: [Selection], length: Int) -> Bool {
  every selection in selections { selection.lies_within(length) }
}

// The failure is about a selection that doesn't fit, and all those before it do.
pub spec fn is_first_overrun(selections: [Selection], length: Int, failure: OutOfRange) -> Bool {
  any i in 0..selections.size {
    selections[i].is_overrun(length, failure) and all_lie_within(selections[..i], length)
  }
}

// The items that none of the selections has, in order. The first item is at position `start`.
pub spec fn left_by<T: Exact>(selections: [Selection], start: Int, items: [T]) -> [T] {
  if items.is_empty() { return [] }
  last = items.size - 1
  left_by(selections, start, items[..last])
    + if any_selects(selections, start + last) { [] } else { [items[last]] }
}

// Each chunk in `after` has what the selections leave of its own items.
pub spec fn Chunks.each_keeps_unselected<T: Exact>(
  self,
  selections: [Selection],
  before: [List<T>],
  after: [List<T>],
) -> Bool {
  before.size == @count() and after.size == @count() and every chunk, items in before {
    identical(after[chunk], left_by(selections, @start(chunk), items))
  }
}
