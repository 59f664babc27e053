#!/bin/sh
# Checks the memory that long runs of edits to a ChunkedList take in a release.
set -eu

package=$PWD
project=$(mktemp -d)
trap 'rm -rf "$project"' EXIT
cd "$project"
stet new . tool empty
stet add "$package" local/slices

cat > src/main.stet <<'END'
import runtime
import local/slices { ChunkedList, Slice }

const million = 1_000_000

fn zeros(chunk_count: Size, size: Size) -> List<List<Int>> {
  List.filled_by(chunk_count, _ => List.filled(size, 0))
}

// Inserts a million numbers and removes them again, in each of 200 chunks.
fn swell<E>(remove: fn(Slice, edit ChunkedList<Int>) fails E) {
  var list = ChunkedList(zeros(1000, 1000)), most = 0
  for chunk in 0..200 {
    at = 1000 * chunk + 1
    Slice { start: at, stop: at }.assign_chunked(edit list, List.filled(million, 7))
    remove(Slice { start: at, stop: at + million }, edit list)
    most = max(most, runtime.read(:resident) else panic("the memory in use isn't known"))
  }

  Console.print("{most / million} MB")
  if list.chunks != zeros(1000, 1000) { panic("the wrong items are left") }
  if most >= 100 * million { panic("that's too much memory") }
}

fn main() {
  swell((slice, edit list) => slice.delete_chunked(edit list))
  swell((slice, edit list) => slice.assign_chunked(edit list, []))
  swell((slice, edit list) => Slice.delete_many_chunked([slice], edit list))
}
END

stet release
out/main
