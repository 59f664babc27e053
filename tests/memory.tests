// A list that keeps room for items that it no longer has still gives the right answers. So these
// tests ask the runtime how many bytes it holds.

import runtime
import slices { ChunkedList, Selection, Slice }
import tasks

type Share = Int where 0 <= it <= 16
type Stride = Int where 1 <= it <= 3

type Removal =
  | delete
  | delete_selection
  | assign_none
  | assign_one
  | delete_many
  | delete_many_selections

// Places are sixteenths of the list's length, so that an edit is large however long the list is.
type Step = insert(Share, Share) | remove(Removal, Share, Share, Stride) | drain(Removal) | rebuild

fn free_bytes() -> Int {
  runtime.read(:memory_left) else panic("no limit on memory is set")
}

fn remove(edit list: ChunkedList<Int>, how: Removal, slice: Slice) {
  selection = slice.resolve(list.length())
  match how {
    :delete => slice.delete_chunked(edit list)
    :delete_selection => selection.delete_chunked(edit list)
    :assign_none => Slice { ..slice, step: 1 }.assign_chunked(edit list, [])
    :assign_one => Slice { ..slice, step: 1 }.assign_chunked(edit list, [1])
    :delete_many => Slice.delete_many_chunked([slice], edit list)
    :delete_many_selections => Selection.delete_many_chunked([selection], edit list)
  }
}

// Makes the steps to four small chunks, and expects the memory to be in proportion after each.
fn expect_in_proportion(steps: [Step]) {
  tasks.isolated(limits: tasks.Limits { memory: 1 << 30 }, () => {
    free = free_bytes()
    var list = ChunkedList(List.filled_by(4, _ => List.filled(4, 0)))
    for step in steps {
      length = list.length()
      match step {
        :insert(place, amount) => {
          at = length * place / 16
          Slice { start: at, stop: at }.assign_chunked(edit list, List.filled(200 * amount, 7))
        }
        :remove(how, from, to, stride) => {
          remove(edit list, how, Slice {
            start: length * from / 16,
            stop: length * to / 16,
            step: stride,
          })
        }
        :drain(how) => {
          while list.length() > 20 { remove(edit list, how, Slice { start: -20 }) }
        }
        :rebuild => list = ChunkedList(list.into_chunks())
      }

      // An Int takes 8 bytes.
      expect free - free_bytes() <= 64 * list.length() + 512 * list.chunks.size
    }
  })
}

test "after any series of edits, memory is in proportion to the items and chunks" (steps: [Step]) {
  expect_in_proportion(steps)
}

test "a chunk gives up its room, whether it shrinks at once or a little at a time" {
  how = each(Removal.all)
  expect_in_proportion([:insert(8, 16), :remove(how, 0, 16, 1), :insert(8, 16), :drain(how)])
}

test "a chunk gives up its room, even if the list is rebuilt as it shrinks" {
  var steps: List<Step> = [:insert(16, 16)]
  for _ in 0..80 { steps += [:remove(:delete, 15, 16, 1), :rebuild] }
  expect_in_proportion(steps)
}
