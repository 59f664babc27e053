// Plans a read, by splitting a selection across the chunks that a list is stored in.

part of slices

// What one chunk adds to the answer: its items at `within`, which go from index `offset` on.
// `within` counts from the start of the chunk, and is never empty.
pub data Piece { chunk: Size, within: Selection, offset: Length }

// Returns a piece for each chunk that holds a selected item, in the selection's order. It searches
// for each of those chunks, so it visits neither the others nor the items.
pub fn Chunks.plan(self, selection: Selection) -> List<Piece> fails OutOfRange {
  claim terminates
  claim succeeds == selection.fits(@length())
  claim if fails OutOfRange(failure) { selection.is_overrun(@length(), failure) }
  claim if succeeds {
    (every piece in result { @is_piece_of(piece, selection) })
      and fills(result, selection.count)
      and pieces_are_in_order(result, selection.step)
  }

  selection.check_fits(@length())
  @split(selection)
}

fn Chunks.split(self, selection: Selection) -> List<Piece> {
  proved require selection.lies_within(@start(@count()))
  claim every piece in result { @is_piece_of(piece, selection) }
  claim fills(result, selection.count) and pieces_are_in_order(result, selection.step)

  var pieces = List<Piece>(), offset: Length = 0
  while offset < selection.count {
    // The pieces so far are a plan for the first `offset` items, and the rest lie in other chunks.
    invariant fills(pieces, offset) and every piece in pieces { @is_piece_of(piece, selection) }
    invariant if offset < selection.count {
      every piece in pieces { @is_past(piece.chunk, selection, offset) }
    }

    decreases selection.count - offset

    piece = @piece_from(selection, offset)
    offset += piece.within.count
    pieces.push(piece)
  }

  pieces
}

// Returns the piece that starts at this index, and runs until the selection leaves its chunk.
fn Chunks.piece_from(self, selection: Selection, offset: Length) -> Piece {
  proved require selection.lies_within(@start(@count())) and offset < selection.count
  claim result.offset == offset and @is_piece_of(result, selection)
  claim @start(result.chunk) <= selection.position(offset) < @start(result.chunk + 1)
  claim if offset + result.within.count < selection.count {
    @is_past(result.chunk, selection, offset + result.within.count)
  }

  position = selection.at(offset)
  Span { chunk, start, end } = @span_at(position)
  first = position - start
  room = if selection.step > 0 { end - 1 - position } else { first }
  count = min(room / selection.step.abs() + 1, selection.count - offset)
  Piece { chunk, within: Selection.of(first, selection.step, count), offset }
}

// The piece has at least one item. They're all inside its chunk, and are the ones that the
// selection has from the piece's offset on.
pub spec fn Chunks.is_piece_of(self, piece: Piece, selection: Selection) -> Bool {
  piece.chunk < @count()
    and 0 < piece.within.count <= selection.count - piece.offset
    and every i in 0..piece.within.count {
      position = @start(piece.chunk) + piece.within.position(i)
      position == selection.position(piece.offset + i)
        and @start(piece.chunk) <= position < @start(piece.chunk + 1)
    }
}

// The pieces fill an answer of this size from front to back, with no gap and no overlap.
pub spec fn fills(pieces: [Piece], size: Int) -> Bool {
  size == filled(pieces, pieces.size)
    and every i, piece in pieces { piece.offset == filled(pieces, i) }
}

// Where the first `count` pieces end in the answer.
spec fn filled(pieces: [Piece], count: Int) -> Int {
  require 0 <= count <= pieces.size

  if count == 0 { 0 } else { pieces[count - 1].offset + pieces[count - 1].within.count }
}

// The pieces go through the chunks in the step's direction, and so name none twice.
pub spec fn pieces_are_in_order(pieces: [Piece], step: Int) -> Bool {
  every j in 0..pieces.size {
    every i in 0..j { precedes(pieces[i].chunk, pieces[j].chunk, step) }
  }
}

// Going in the step's direction, the first chunk comes before the other.
spec fn precedes(chunk: Int, other: Int, step: Int) -> Bool {
  if step > 0 { chunk < other } else { chunk > other }
}

// By this index, the selection has left the chunk behind.
spec fn Chunks.is_past(self, chunk: Int, selection: Selection, index: Int) -> Bool {
  position = selection.position(index)
  0 <= chunk < @count()
    and if selection.step > 0 { position >= @start(chunk + 1) } else { position < @start(chunk) }
}
