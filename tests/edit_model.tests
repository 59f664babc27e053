// A plain version of editing across chunks, which labels every item with its chunk and edits them
// one at a time.

import slices { Slice }
import ./model { selected }

// An item that was there before has its position as a label, and a value has its index.
pub type Label = item(Int) | value(Int)

pub const small_layouts: List<List<Int>> = [[], [0, 0], [5], [1, 1, 1], [0, 2, 0, 0, 1, 3, 0]]

pub fn labeled(sizes: [Int]) -> List<List<Label>> {
  List.filled_by(sizes.size, chunk => {
    List.filled_by(sizes[chunk], i => Label.item(sizes[..chunk].sum() + i))
  })
}

pub fn labeled_values(count: Int) -> List<Label> { List.filled_by(count, i => Label.value(i)) }

// Returns an item's chunk, and its position there.
pub fn locate(chunks: [List<Label>], label: Label) -> (Int, Int)? {
  for chunk, items in chunks {
    if items.find(label) is some(place) { return (chunk, place) }
  }

  none
}

// Returns the chunks after an edit that's allowed. A deletion is one with no values.
pub fn edited(sizes: [Int], slice: Slice, value_count: Int) -> List<List<Label>> {
  var chunks = labeled(sizes)
  positions = selected(slice, sizes.sum())
  for index, position in positions {
    (chunk, place) = locate(chunks, :item(position)) else panic("a selected item is missing")
    if index < value_count {
      chunks[chunk][place] = :value(index)
    } else {
      chunks[chunk].remove(place)
    }
  }

  before_start = selected(Slice { stop: slice.start else 0 }, sizes.sum()).size
  for index in positions.size..max(value_count, positions.size) {
    previous: Label = if index > 0 { :value(index - 1) } else { :item(before_start - 1) }
    if locate(chunks, previous) is some((chunk, place)) {
      chunks[chunk].insert(place + 1, :value(index))
    } else {
      if chunks.is_empty() { chunks.push([]) }
      chunks[0].insert(0, :value(index))
    }
  }

  chunks
}

// The numbers of values to try. Only a step of 1 can take any number.
pub fn value_counts(slice: Slice, length: Int) -> List<Int> {
  count = selected(slice, length).size
  if slice.step == 1 { List.filled_by(count + 3, i => i) } else { [count] }
}
