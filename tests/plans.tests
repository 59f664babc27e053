import slices { Chunks, EditPlan, OutOfRange, Slice, TooLong, WrongCount }
import ./edit_model { Label, edited, labeled, locate, small_layouts, value_counts }
import ./helpers { five_chunks, layout_of }
import ./model { SmallSize, SmallSlice, selected, slices_within }

// A part, with its positions and its values' indexes listed.
data PlainPart {
  chunk: Int,
  within: List<Int> = [],
  place: Int? = none,
  takes: List<Int> = [],
  size: Int,
  keeps_none: Bool = false,
}

fn listed(plan: EditPlan) -> List<PlainPart> {
  plan.parts.map(part => PlainPart {
    chunk: part.chunk,
    within: part.within.positions(),
    place: if part.takes.count > 0 { Int(part.place) } else { none },
    takes: part.takes.positions(),
    size: part.new_size,
    keeps_none: part.keeps_none(),
  })
}

// Works out a plan by comparing the chunks before and after the plain version's edit.
fn plain_plan(sizes: [Int], slice: Slice, value_count: Int) -> List<PlainPart> {
  (before, after) = (labeled(sizes), edited(sizes, slice, value_count))
  homes = selected(slice, sizes.sum()).filter_map(position => locate(before, :item(position)))
  var parts = List<PlainPart>()
  for chunk, items in after {
    if chunk < before.size and items == before[chunk] { continue }
    takes = List.filled_by(value_count, i => i).filter(index => items.has(:value(index)))
    parts.push(PlainPart {
      chunk,
      within: homes.filter(home => home.0 == chunk).map(home => home.1),
      place: if takes.first() is some(index) {
        items.find(:value(index)).map(i => Int(i))
      } else {
        none
      },
      takes,
      size: items.size,
      keeps_none: items.all(label => label is :value(_)),
    })
  }

  if slice.step > 0 { parts } else { parts.reversed() }
}

fn expect_plain_plans(sizes: [Int], slice: Slice) {
  layout = Chunks(sizes)
  selection = slice.resolve(layout.length())
  expect listed(slice.plan_delete(layout)) == plain_plan(sizes, slice, 0)
  expect listed(selection.plan_delete(layout)) == plain_plan(sizes, slice, 0)
  expect listed(selection.plan_assign(layout, selection.count))
    == plain_plan(sizes, slice, selection.count)
  for count in value_counts(slice, layout.length()) {
    expect listed(slice.plan_assign(layout, count)) == plain_plan(sizes, slice, count)
  }
}

test "every small edit is planned as the plain version does it" {
  for sizes in small_layouts {
    for slice in slices_within(4) { expect_plain_plans(sizes, slice) }
  }
}

// The plain version searches the whole list for each item, so there are only a few chunks.
type SmallSizes = List<SmallSize> where it.size <= 12

test "any edit is planned as the plain version does it" (sizes: SmallSizes, slice: SmallSlice) {
  widened = sizes.map(size => Int(size))
  expect_plain_plans(widened, slice.slice())
  expect_plain_plans(widened, Slice { ..slice.slice(), step: 1 })
}

test "a backward assignment gives its first value to the last chunk" {
  layout = layout_of(five_chunks())
  expect listed(Slice { step: -3 }.plan_assign(layout, 3)) == [
    PlainPart { chunk: 4, within: [1], place: 1, takes: [0], size: 2 },
    PlainPart { chunk: 3, within: [0], place: 0, takes: [1], size: 2 },
    PlainPart { chunk: 0, within: [1], place: 1, takes: [2], size: 3 },
  ]
}

test "a deletion says which chunks keep no old item" {
  layout = layout_of(five_chunks())
  expect listed(Slice { start: 2, stop: 7 }.plan_delete(layout)) == [
    PlainPart { chunk: 0, within: [2], size: 2 },
    PlainPart { chunk: 2, within: [0], size: 0, keeps_none: true },
    PlainPart { chunk: 3, within: [0, 1], size: 0, keeps_none: true },
    PlainPart { chunk: 4, within: [0], size: 1 },
  ]

  expect Slice { step: -2 }.plan_delete(layout).parts.map(part => part.chunk) == [4, 3, 2, 0]
}

test "an insertion names just the chunk of the item before it" {
  layout = layout_of(five_chunks())
  expect listed(Slice { start: 3, stop: 3 }.plan_assign(layout, 2))
    == [PlainPart { chunk: 0, place: 3, takes: [0, 1], size: 5 }]
  expect listed(Slice { start: 5, stop: 2 }.plan_assign(layout, 2))
    == [PlainPart { chunk: 3, place: 1, takes: [0, 1], size: 4 }]
  expect listed(Slice { start: 99 }.plan_assign(layout, 2))
    == [PlainPart { chunk: 4, place: 2, takes: [0, 1], size: 4 }]
}

test "with no chunks, only values create one" {
  expect listed(Slice {}.plan_assign(Chunks([]), 2))
    == [PlainPart { chunk: 0, place: 0, takes: [0, 1], size: 2, keeps_none: true }]
  expect Slice {}.plan_assign(Chunks([]), 0).parts.is_empty()
}

test "a plan is refused as the edit of a plain list would be" {
  layout = layout_of(five_chunks())
  expect Slice { step: -3 }.plan_assign(layout, 2) fails WrongCount { selected: 3, given: 2 }
  expect Slice { stop: 0, step: 2 }.plan_assign(layout, 1) fails WrongCount {
    selected: 0,
    given: 1,
  }

  expect Slice { start: 0, step: -1 }.plan_assign(layout, 2) fails WrongCount {
    selected: 1,
    given: 2,
  }

  expect Slice { start: 2, stop: 5 }.resolve(8).plan_assign(layout, 2) fails WrongCount {
    selected: 3,
    given: 2,
  }

  too_far = Slice { start: 2, stop: 9 }.resolve(9)
  expect too_far.plan_delete(layout) fails OutOfRange { position: 8, length: 8 }
  expect too_far.plan_assign(layout, 2) fails OutOfRange { position: 8, length: 8 }
}

test "an edit may fill an Int, and no more" {
  most = Int.max_value()
  layout = Chunks([5, most - 7])
  expect Slice { stop: 1 }.plan_assign(layout, 3).parts.map(part => part.new_size) == [7]
  expect Slice { stop: 1 }.plan_assign(layout, 4) fails TooLong(failure)
    and failure == TooLong { kept: most - 3, given: 4 }
  expect Slice {}.plan_assign(layout, most).parts.map(part => part.new_size) == [5, most - 5]
  expect Slice { step: most }.plan_assign(layout, most) fails WrongCount { selected: 1, .. }
}
