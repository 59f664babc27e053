#!/bin/sh
# Deleting adjacent items should take about as long as assigning `[]` to them. Going item by item is
# only slower by a constant factor, so this compares the two in a release. It uses bytes, where that
# factor is largest.
set -eu
. test/support/project.sh

cp "$package/test/support/timing.stet.in" src/timing.stet
cat > src/main.stet <<'END'
import local/slices { Slice }
import ./timing { best_of, time_of }

const length = 200_000
const edit_count = 100

// Times an edit that removes `count` items.
fn best_time<E>(count: Int, remove: fn(edit List<u8>) fails E) -> Duration fails E {
  best_of(20, () => {
    var items = List.filled_by(length, i => u8.wrap(i))
    time = time_of(() => {
      for _ in 0..edit_count { remove(edit items) }
    })

    if items != List.filled_by(length - count * edit_count, i => u8.wrap(i + count * edit_count)) {
      panic("the wrong items were removed")
    }

    time
  })
}

fn main() -> u8 {
  var status: u8 = 0
  for slice in [
    Slice { stop: 1 },
    Slice { stop: 3 },
    Slice { start: 2, step: -1 },
    Slice { stop: 1, step: 5 },
  ] {
    count = slice.resolve(length).count
    assigned = best_time(count, (edit items) => Slice { stop: count }.assign(edit items, []))
    by_slice = best_time(count, (edit items) => slice.delete(edit items))
    by_selection = best_time(count, (edit items) => slice.resolve(items.size).delete(edit items))
    Console.print("{count} by {slice.step}: assign {assigned}, delete {by_slice}, {by_selection}")
    if max(by_slice, by_selection) > assigned * 3 { status = 1 }
  }

  status
}
END

stet release
out/main
