#!/bin/sh
# Releases a program that makes every public call, and that must neither panic nor hang. Its release
# proves that of the package's code too, and can refuse code that passes the package's own proofs.
set -eu

package=$PWD
project=$(mktemp -d)
trap 'rm -rf "$project"' EXIT
cd "$project"
stet new . tool empty
stet add "$package" local/slices

cat > src/main.stet <<'END'
must not panic
must terminate

import local/slices { Chunks, Selection, Slice }

fn combine(selection: Selection, slice: Slice, number: Int) {
  Console.print("{selection.get(number) else -1} {selection.find(number) else -1}")
  Console.print("{selection.has(number)} {selection.fits(5)} {selection.slice() == slice}")
  Console.print("{selection.then(slice).positions()} {selection.ascending().positions()}")
  Console.print("{selection.intersect(selection.reversed()).count} {selection.positions()}")
}

fn split(sizes: [Int], slice: Slice) {
  chunks = Chunks.new(sizes)
  Console.print("{chunks.plan(slice.resolve(chunks.length())).map(piece => piece.chunk)}")
}

fn edited<T: Copy>(take items: List<T>, slice: Slice, selection: Selection) -> List<T> {
  slice.assign(edit items, selection.read(items))
  selection.assign(edit items, slice.read(items))
  selection.delete(edit items)
  slice.delete(edit items)
  items
}

fn main() {
  thirds = Slice { step: -3 }
  selection = Slice { start: 1, stop: 4, step: 2 }.resolve(5)
  combine(selection, thirds, 1)
  split([1, 2, 1], thirds)
  Console.print("{edited<Int>([1, 2, 3, 4, 5], thirds, selection)}")
  Console.print(edited<Text>(["a", "b", "c", "d", "e"], thirds, selection).join(" "))
}
END

# A new public call has to be added above, on a variable that's named for its type.
calls=$(cd "$package" && grep -lx -e 'pub module' -e 'part of slices' *.stet |
  while read -r file; do sed -n 's/^pub fn \([A-Za-z0-9_.]*\).*/\1/p' "$file"; done)
test -n "$calls"
for call in $calls; do
  grep -qiF "$call(" src/main.stet || { echo "the program never calls $call"; exit 1; }
done

stet release
out/main > printed
diff - printed <<'END'
3 0
true true false
[3] [1, 3]
2 [1, 3]
[2, 0]
[1, 3]
a c
END
