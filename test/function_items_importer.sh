#!/bin/sh
# Releases small programs that each make one edit to chunks whose items hold a named function.
set -eu
. test/support/project.sh

# Prints a program that makes the given edit to each kind of item, after the given first lines of
# the file and of main.
program() {
  cat <<END
$2
import local/slices { ChunkedList, Slice }

type Column { cell: fn(Int) -> Int }

fn same(n: Int) -> Int { n }

fn length_after<T: Copy>(items: [T]) -> Int {
  var list = ChunkedList([copy items])
  $1
  list.length()
}

fn main() {
  $3
  column = Column { cell: same }
  Console.print("{length_after([column, column])}")
  Console.print("{length_after([column.cell, column.cell])}")
  Console.print("{length_after([Frozen.of(column), Frozen.of(column)])}")
}
END
}

strict='must not panic
must terminate

import io'

status=0

# Takes an edit and the length that it should leave.
check() {
  printf '%s\n' "$2" "$2" "$2" > expected
  program "$1" '' '' > lax
  program "$1" "$strict" '_ = io.stdin().read_all()' > strict
  for kind in lax strict; do
    cp $kind src/main.stet
    stet release && out/main < /dev/null > printed && diff expected printed ||
      { echo "case failed: $kind $1"; status=1; }
  done
}

check 'Slice { stop: 1 }.delete_chunked(edit list)' 1
check 'Slice.delete_many_chunked([Slice { stop: 1 }], edit list)' 1
check 'Slice { stop: 1 }.assign_chunked(edit list, items)' 3

exit $status
