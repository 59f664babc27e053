// The positions that two selections have in common.

part of slices

import ./congruence

// Returns the positions that both select, in this selection's order.
pub fn Selection.intersect(self, other: Selection) -> Selection {
  claim every position: Int {
    result.selects(position) == (@selects(position) and other.selects(position))
  }

  claim if result.count > 1 { (result.step > 0) == (@step > 0) }
  claim terminates

  common = intersect_ascending(@ascending(), other.ascending())
  if @step > 0 { common } else { common.reversed() }
}

fn intersect_ascending(a: Selection, b: Selection) -> Selection {
  proved require a.step > 0 and b.step > 0
  claim result.step > 0
  claim every position: Int {
    result.selects(position) == (a.selects(position) and b.selects(position))
  }

  if b.count == 0 { return b }
  proof selects_by_remainder(b)
  a.between(b.first, b.at(b.count - 1)).aligned_with(b.first, b.step)
}

// Keeps the positions from `low` to `high`, including both.
fn Selection.between(self, low: Length, high: Length) -> Selection {
  proved require @step > 0
  claim result.step > 0
  claim every position: Int {
    result.selects(position) == (@selects(position) and low <= position <= high)
  }

  from = max((low - @first).ceil_div(@step), 0)
  to = min((high - @first).floor_div(@step), @count - 1)
  if from > to { return Selection.empty() }
  kept = Selection.of(@at(from), @step, to - from + 1)
  prove every i in 0..kept.count { kept.position(i) == @position(from + i) }
  kept
}

// Keeps the positions that are a whole number of strides from `origin`.
fn Selection.aligned_with(self, origin: Length, stride: Int) -> Selection {
  proved require @step > 0 and stride > 0
  claim result.step > 0
  claim every position: Int {
    result.selects(position) == (@selects(position) and (position - origin) % stride == 0)
  }

  hits = congruence.solve(@step, origin - @first, stride) else return Selection.empty()
  if hits.least >= @count { return Selection.empty() }
  indexes = Selection.of(hits.least, hits.period, (@count - hits.least).ceil_div(hits.period))
  proof selects_by_remainder(indexes)
  prove every i in 0..@count {
    indexes.selects(i) == ((@position(i) - origin) % stride == 0)
  }

  @pick(indexes)
}

// An ascending selection has the positions in its span that are whole steps from its first.
proof fn selects_by_remainder(selection: Selection) {
  require selection.step > 0
  claim every position: Int {
    selection.selects(position)
      == (selection.first <= position <= selection.position(selection.count - 1)
        and (position - selection.first) % selection.step == 0)
  }

  prove every position: Int {
    if (position - selection.first) % selection.step == 0 {
      selection.position((position - selection.first) / selection.step) == position
    }
  }
}
