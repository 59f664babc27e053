#!/bin/sh
# Uses the package as another project would: adds it, runs README.md's examples, and releases a
# program that makes each generic call. Only that release checks those calls for a user's types.
set -eu
. test/support/project.sh

awk '/^```/ { inside = /^```stet/; next } inside' "$package/README.md" > src/readme.tests
grep -q '^test ' src/readme.tests

# Callers copy the example of editing by a plan, so it has to be safe whatever is stored.
cat >> src/readme.tests <<'END'

type Few = Int where 0 <= it <= 3

test "the example makes a whole edit or none" (
  planned: [Few],
  real: [Few],
  start: Few,
  count: Few,
  given: Few,
) {
  before = real.map(size => List.filled(size, 0))
  sizes = planned.map(size => Int(size))
  var stored = copy before, layout = Chunks(sizes)
  plan = Slice { start: Int(start), stop: start + 2 * count }.plan_assign(layout, given)
  carry_out(plan, List.filled(given, 1), edit stored, edit layout) catch _ {
    expect plan.parts.any(part => (before.get(part.chunk)?.size else 0) != part.old_size)
    expect stored == before and layout.sizes() == sizes
    return
  }

  for part in plan.parts {
    expect (before.get(part.chunk)?.size else 0) == part.old_size
    expect stored[part.chunk].size == part.new_size and layout.size_of(part.chunk) == part.new_size
  }
}
END

cat > src/main.stet <<'END'
import local/slices { Slice }

fn edited<T: Copy>(take items: List<T>) -> List<T> {
  var list = items
  last = Slice { start: -1 }.read(list)
  Slice { stop: 2 }.assign(edit list, last) catch _ { return [] }
  alternate = Slice { step: -2 }.resolve(list.size)
  values = alternate.reversed().read(list) catch _ { return [] }
  alternate.assign(edit list, values) catch _ { return [] }
  Slice { start: 1, stop: 2 }.delete(edit list)
  Slice { stop: 1 }.resolve(list.size).delete(edit list) catch _ { return [] }
  list
}

fn main() {
  Console.print("{edited<Int>([1, 2, 3, 4, 5, 6, 7, 8])}")
  Console.print("{edited<F64>([1.5, 2.5, 3.5, 4.5, 5.5, 6.5, 7.5, 8.5])}")
  Console.print(edited<Text>(["a", "b", "c", "d", "e", "f", "g", "h"]).join(" "))
}
END

stet release
out/main > printed
diff - printed <<'END'
[6, 5, 4, 7, 8]
[6.5, 5.5, 4.5, 7.5, 8.5]
f e d g h
END
