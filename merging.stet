// Merges selections that overlap, so that their positions are only walked through once.

part of slices

// Returns selections that have the same positions between them, and aren't empty. Those with the
// same stride that overlap become one, or each would be walked through, however many there were.
fn merged(selections: [Selection]) -> List<Selection> {
  claim every selection in result { selection.count > 0 }
  claim every position: Int {
    any_selects(result, position) == any_selects(selections, position)
  }

  var sorted = selections.filter(each => each.count > 0).map(each => each.ascending())

  // This order makes neighbors of those that can be joined.
  sorted.sort_by(each => (each.step, each.first % each.step, each.first))
  var fewer = List<Selection>()
  for done, next in sorted {
    invariant every position: Int {
      any_selects(fewer, position) == any_selects(sorted[..done], position)
    }

    if fewer.last()?.extended_by(next) is some(both) {
      fewer[fewer.size - 1] = both
    } else {
      fewer.push(next)
    }
  }

  fewer
}

// Returns the positions of both, if `next` begins at one of these and has the same step.
fn Selection.extended_by(self, next: Selection) -> Selection? {
  proved require @step > 0 and next.count > 0
  claim if result is some(both) {
    both.count > 0 and both.step > 0 and every position: Int {
      both.selects(position) == (@selects(position) or next.selects(position))
    }
  }

  if next.step != @step { return none }
  index = try @find(next.first)
  prove every i in 0..next.count { next.position(i) == @position(index + i) }
  prove every i in index..index + next.count { @position(i) == next.position(i - index) }
  Selection.of(@first, @step, max(@count, index + next.count))
}

// Whether at least one of the selections has this position.
pub spec fn any_selects(selections: [Selection], position: Int) -> Bool {
  any selection in selections { selection.selects(position) }
}

// Selections fit a list if they have the same positions as others that do.
proof fn merged_fit(selections: [Selection], fewer: [Selection], length: Int) {
  require all_lie_within(selections, length)
  require every position: Int {
    any_selects(fewer, position) == any_selects(selections, position)
  }

  claim all_lie_within(fewer, length)

  prove every selection in fewer {
    every i in 0..selection.count { any_selects(fewer, selection.position(i)) }
  }
}
