
// Callers copy README.md's `carry_out`, so it has to be safe whatever is stored. test/readme.sh
// adds this to the example that declares it.

type Few = Int where 0 <= it <= 3

test "the example makes a whole edit or none" (
  planned: [Few],
  real: [Few],
  start: Few,
  count: Few,
  given: Few,
) {
  before = real.map(size => List.filled(size, 0))
  sizes = planned.map(size => Int(size))
  var stored = copy before, layout = Chunks(sizes)
  plan = Slice { start: Int(start), stop: start + 2 * count }.plan_assign(layout, given)
  carry_out(plan, List.filled(given, 1), edit stored, edit layout) catch _ {
    expect plan.parts.any(part => (before.get(part.chunk)?.size else 0) != part.old_size)
    expect stored == before and layout.sizes() == sizes
    return
  }

  for part in plan.parts {
    expect (before.get(part.chunk)?.size else 0) == part.old_size
    expect stored[part.chunk].size == part.new_size and layout.size_of(part.chunk) == part.new_size
  }
}
