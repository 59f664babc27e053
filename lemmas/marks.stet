// Shows that removing the marked items deletes what the selections select.

part of slices

proof fn none_marked_before<T: Exact>(marks: Marks, items: [T], end: Int) {
  require 0 <= end <= items.size - marks.from_end.size
  claim identical(marks.unmarked(items.size, items[..end]), items[..end])
  decreases end

  if end > 0 { none_marked_before(marks, items, end - 1) }
}

// If just the selected items are marked, the unmarked ones are what the selections leave.
proof fn marks_agree<T: Exact>(
  marks: Marks,
  length: Int,
  selections: [Selection],
  start: Int,
  front: [T],
) {
  require every at in 0..front.size { marks.has(length, at) == any_selects(selections, start + at) }
  claim identical(marks.unmarked(length, front), left_by(selections, start, front))
  decreases front.size

  if front.size > 0 {
    marks_agree(marks, length, selections, start, front[..front.size - 1])
  }
}

proof fn none_selected<T: Exact>(selections: [Selection], start: Int, items: [T]) {
  require every at in 0..items.size { not any_selects(selections, start + at) }
  claim identical(left_by(selections, start, items), items)
  decreases items.size

  if items.size > 0 { none_selected(selections, start, items[..items.size - 1]) }
}

spec fn some_piece_selects(pieces: [Piece], chunk: Int, at: Int) -> Bool {
  any piece in pieces { piece.chunk == chunk and piece.within.selects(at) }
}

// A read's pieces have just the selected positions of each chunk.
proof fn pieces_select(layout: Chunks, pieces: [Piece], selection: Selection) {
  require every piece in pieces { layout.is_piece_of(piece, selection) }
  require fills(pieces, selection.count)
  claim every chunk in 0..layout.count() {
    every at in 0..layout.size(chunk) {
      some_piece_selects(pieces, chunk, at) == selection.selects(layout.start(chunk) + at)
    }
  }

  prove every index in 0..selection.count {
    any piece in pieces {
      layout.holds(piece.chunk, selection.position(index))
        and piece.within.selects(selection.position(index) - layout.start(piece.chunk))
    }
  } by {
    some_piece_has(layout, pieces, selection, pieces.size, index)
  }
}

// The first `count` chunks, joined together, hold what the selections leave of their items.
proof fn deletes_many_up_to<T: Exact>(
  layout: Chunks,
  selections: [Selection],
  before: [List<T>],
  after: [List<T>],
  count: Int,
) {
  require layout.describes(before),
    layout.each_keeps_unselected(selections, before, after),
    0 <= count <= before.size
  claim identical(joined(after[..count]), left_by(selections, 0, joined(before[..count])))
  decreases count

  if count == 0 { return }
  chunk = count - 1
  deletes_many_up_to(layout, selections, before, after, chunk)
  ranges_up_to(layout, before, chunk)
  left_by_joins(selections, joined(before[..chunk]), before[chunk])
}

proof fn left_by_joins<T: Exact>(selections: [Selection], front: [T], back: [T]) {
  claim identical(
    left_by(selections, 0, front + back),
    left_by(selections, 0, front) + left_by(selections, front.size, back),
  )
  decreases back.size

  if back.size > 0 { left_by_joins(selections, front, back[..back.size - 1]) }
}

// A list of one selection leaves what that selection does.
pub proof fn one_is_alone<T: Exact>(selections: [Selection], items: [T]) {
  require selections.size == 1
  claim identical(left_by(selections, 0, items), selections[0].unselected(items))
  decreases items.size

  if items.size > 0 { one_is_alone(selections, items[..items.size - 1]) }
}

// A number is left exactly if it was at some position that isn't selected.
pub proof fn keeps_unselected(selections: [Selection], items: [Int]) {
  claim every item: Int {
    left_by(selections, 0, items).has(item)
      == any at in 0..items.size { items[at] == item and not any_selects(selections, at) }
  }

  decreases items.size

  if items.size > 0 { keeps_unselected(selections, items[..items.size - 1]) }
}
