// A list that keeps room for items that it no longer has still gives the right answers. So these
// tests ask the runtime how many bytes it holds.

import runtime
import slices { ChunkedList, Slice }
import tasks
import ./edits { Edit }

type Share = Int where 0 <= it <= 16
type Stride = Int where 1 <= it <= 3

// A splice removes items too, if it leaves just `given` values in their place.
data Removal { kind: Edit, given: u8 } where kind.can_resize and given <= 1

// Places are sixteenths of the list's length, so that an edit is large however long the list is.
type Change =
  | insert(Share, Share)
  | remove(Removal, Share, Share, Stride)
  | drain(Removal)
  | rebuild

fn free_bytes() -> Int {
  runtime.read(:memory_left) else panic("no limit on memory is set")
}

fn remove(edit list: ChunkedList<Int>, how: Removal, slice: Slice) {
  how.kind.make(edit list, slice, List.filled(how.given, 1))
}

// Makes the changes to four small chunks, and expects the memory to be in proportion after each.
fn expect_in_proportion(changes: [Change]) {
  tasks.isolated(limits: tasks.Limits { memory: 1 << 30 }, () => {
    free = free_bytes()
    var list = ChunkedList(List.filled_by(4, _ => List.filled(4, 0)))
    for change in changes {
      length = list.length()
      match change {
        :insert(place, amount) => {
          at = length * place / 16
          Slice { start: at, stop: at }.assign_chunked(edit list, List.filled(200 * amount, 7))
        }
        :remove(how, from, to, stride) => {
          remove(edit list, how, Slice {
            start: length * from / 16,
            stop: length * to / 16,
            step: stride,
          })
        }
        :drain(how) => {
          while list.length() > 20 { remove(edit list, how, Slice { start: -20 }) }
        }
        :rebuild => list = ChunkedList(list.into_chunks())
      }

      // An Int takes 8 bytes.
      expect free - free_bytes() <= 64 * list.length() + 512 * list.chunks.size
    }
  })
}

test "after any series of edits, memory is in proportion to the items and chunks" (
  changes: [Change],
) {
  expect_in_proportion(changes)
}

test "a chunk gives up its room, whether it shrinks at once or a little at a time" {
  how = Removal { kind: each(Edit.all.filter(kind => kind.can_resize)), given: each(0, 1) }
  expect_in_proportion([:insert(8, 16), :remove(how, 0, 16, 1), :insert(8, 16), :drain(how)])
}

test "a chunk gives up its room, even if the list is rebuilt as it shrinks" {
  var changes: List<Change> = [:insert(16, 16)]
  how = Removal { kind: :delete_slice, given: 0 }
  for _ in 0..80 { changes += [:remove(how, 15, 16, 1), :rebuild] }
  expect_in_proportion(changes)
}
