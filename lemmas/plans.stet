// Facts that an edit's plan rests on.

part of slices

// A read's pieces leave out no selected position, and each has all of those in its chunk.
proof fn pieces_are_whole(layout: Chunks, pieces: [Piece], selection: Selection) {
  require every piece in pieces { layout.is_piece_of(piece, selection) }
  require fills(pieces, selection.count), pieces_are_in_order(pieces, selection.step)
  claim every index in 0..selection.count {
    any piece in pieces { layout.holds(piece.chunk, selection.position(index)) }
  }

  claim every piece in pieces {
    layout.is_whole(piece.chunk, piece.offset, piece.within.count, selection)
  }

  prove every index in 0..selection.count {
    any piece in pieces {
      piece.offset <= index < piece.offset + piece.within.count
        and layout.holds(piece.chunk, selection.position(index))
    }
  } by {
    some_piece_has(layout, pieces, selection, pieces.size, index)
  }
}

proof fn some_piece_has(
  layout: Chunks,
  pieces: [Piece],
  selection: Selection,
  count: Int,
  index: Int,
) {
  require every piece in pieces { layout.is_piece_of(piece, selection) }
  require fills(pieces, selection.count),
    0 <= count <= pieces.size,
    0 <= index < filled(pieces, count)
  claim any piece in pieces {
    piece.offset <= index < piece.offset + piece.within.count
      and layout.holds(piece.chunk, selection.position(index))
  }

  decreases count

  piece = pieces[count - 1]
  if index < piece.offset { some_piece_has(layout, pieces, selection, count - 1, index) }
}

// A selection has all of a list's positions exactly when it has as many as the list does.
proof fn selects_all(selection: Selection, length: Int) {
  require length >= 0, selection.lies_within(length)
  claim (selection.count == length) == every position in 0..length { selection.selects(position) }

  if selection.count == 0 { return }

  (first, last) = (selection.first, selection.position(selection.count - 1))
  prove first < length and last < length
  if selection.step.abs() == 1 {
    // Adjacent positions fill the span between the two ends.
    prove every position in 0..length {
      selection.selects(position) == (min(first, last) <= position <= max(first, last))
    } by {
      prove selection.position((position - first) * selection.step) == position
    }
  } else {
    // A longer step skips the position next to the first.
    prove selection.count < length and not selection.selects(first + selection.step.sign())
  }
}

// Where an edit can be described in more than one way, the descriptions agree.
proof fn forms_agree<T: Exact>(
  selection: Selection,
  place: Int,
  before: [T],
  values: [T],
  after: [T],
) {
  require selection.allows(before.size, place, values.size)
  require (values.size == 0 and identical(after, selection.unselected(before)))
    or (values.size == selection.count and selection.assigns_as(before, values, after))
    or (selection.is_run(before.size, place)
      and identical(after, before[..place] + values + before[place + selection.count..]))
  claim selection.edits_as(place, before, values, after)

  if selection.count == 0 { none_selected_before(selection, before, before.size) }
  if selection.is_run(before.size, place) {
    end = place + selection.count
    prove every at in 0..before.size { selection.selects(at) == (place <= at < end) } by {
      prove selection.position(at - selection.first) == at
    }

    only_range_selected(selection, before, place, end)
  }
}

// A part that keeps nothing makes the same of an empty stand-in as it does of its chunk.
pub proof fn stand_in_is_enough<T: Exact>(part: Part, before: [T], values: [T], after: [T]) {
  require before.size == part.old_size, part.accepts(0), part.edits_chunk_as([], values, after)
  claim part.edits_chunk_as(before, values, after)

  if before.is_empty() { return }
  within = part.within
  prove within.position(0) < before.size and within.position(within.count - 1) < before.size
  only_range_selected(within, before, 0, before.size)
}
