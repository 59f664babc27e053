#!/bin/sh
# Checks the memory and the time that long series of edits to a ChunkedList take in a release.
set -eu
. test/support/project.sh

cp "$package/test/support/timing.stet.in" src/timing.stet
cat > src/main.stet <<'END'
import runtime
import local/slices { ChunkedList, Chunks, Slice }
import ./timing { best_of, time_of }

const million = 1_000_000

fn zeros(chunk_count: Size, size: Size) -> List<List<Int>> {
  List.filled_by(chunk_count, _ => List.filled(size, 0))
}

// Inserts a million numbers and removes them again, in each of 200 chunks.
fn swell<E>(remove: fn(Slice, edit ChunkedList<Int>) fails E) {
  var list = ChunkedList(zeros(1000, 1000)), most = 0
  for chunk in 0..200 {
    at = 1000 * chunk + 1
    Slice { start: at, stop: at }.assign_chunked(edit list, List.filled(million, 7))
    remove(Slice { start: at, stop: at + million }, edit list)
    most = max(most, runtime.read(:resident) else panic("the memory in use isn't known"))
  }

  Console.print("{most / million} MB")
  if list.chunks != zeros(1000, 1000) { panic("the wrong items are left") }
  if most >= 100 * million { panic("that's too much memory") }
}

fn expect_within<E>(limit: Duration, work: fn() fails E) {
  best = best_of(3, () => time_of(work))
  Console.print("{best}")
  if best >= limit { panic("that's too slow") }
}

fn edit_end_of_large_chunk() {
  var list = ChunkedList(zeros(1, million))
  for number in 0..million {
    Slice { start: million }.assign_chunked(edit list, [number])
    Slice { start: -1 }.delete_chunked(edit list)
  }

  if list.length() != million { panic("the wrong items are left") }
  for _ in 0..million { Slice { start: -1 }.delete_chunked(edit list) }
  if list.chunks != zeros(1, 0) { panic("the wrong items are left") }
}

fn refill() {
  var list = ChunkedList(zeros(250_000, 4)), expected = zeros(250_000, 0)
  Slice {}.delete_chunked(edit list)
  for number in 0..100_000 {
    Slice { start: number }.assign_chunked(edit list, [number])
    expected[0].push(number)
  }

  if list.chunks != expected { panic("the wrong items are left") }
}

fn empty_from_back() {
  var list = ChunkedList(zeros(200_000, 4))
  for _ in 0..200_000 { Slice { start: -4 }.delete_chunked(edit list) }
  if list.chunks != zeros(200_000, 0) { panic("the wrong items are left") }
}

fn empty_layout_from_back() {
  var layout = Chunks(List.filled(200_000, 4))
  for _ in 0..200_000 { layout.update(Slice { start: -4 }.plan_delete(layout)) }
  if layout.sizes() != List.filled(200_000, 0) { panic("the wrong sizes are left") }
}

fn main() {
  swell((slice, edit list) => slice.delete_chunked(edit list))
  swell((slice, edit list) => slice.assign_chunked(edit list, []))
  swell((slice, edit list) => Slice.delete_many_chunked([slice], edit list))
  expect_within(500ms, edit_end_of_large_chunk)
  expect_within(1s, refill)
  expect_within(1s, empty_from_back)
  expect_within(1s, empty_layout_from_back)
}
END

stet release
out/main
