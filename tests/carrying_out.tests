import slices { Chunks, EditPlan, Slice, TooLong }
import ./edit_model { Label, edited, labeled, labeled_values, small_layouts, value_counts }
import ./helpers { numbers, tickets }
import ./model { slices_within }

// Carries out the parts forward or backward. A lazy caller only fetches the chunks that it must.
fn carried_out(
  sizes: [Int],
  plan: EditPlan,
  values: List<Label>?,
  is_backward: Bool,
  is_lazy: Bool,
) -> List<List<Label>> {
  var stored = labeled(sizes)
  for part in if is_backward { plan.parts.reversed() } else { plan.parts } {
    if part.chunk == stored.size { stored.push([]) }
    edit items = stored[part.chunk]
    if is_lazy and part.keeps_none() { items.clear() }
    if values is some(all) { part.assign(edit items, all) } else { part.delete(edit items) }
  }

  stored
}

test "every small edit's parts make the plain version's chunks, in either order, fetched or not" {
  (is_backward, is_lazy) = (each(false, true), each(false, true))
  for sizes in small_layouts {
    layout = Chunks(sizes)
    for slice in slices_within(3) {
      deletion = slice.plan_delete(layout)
      expect carried_out(sizes, deletion, none, is_backward, is_lazy) == edited(sizes, slice, 0)
      expect carried_out(sizes, deletion, [], is_backward, is_lazy) == edited(sizes, slice, 0)
      for count in value_counts(slice, layout.length()) {
        plan = slice.plan_assign(layout, count)
        expect carried_out(sizes, plan, labeled_values(count), is_backward, is_lazy)
          == edited(sizes, slice, count)
      }
    }
  }
}

test "a part refuses a chunk of another size, and leaves it alone" {
  layout = Chunks([2, 3])
  before: List<Int> = List.filled(each(0, 2, 4), 7)
  var items = copy before
  expect Slice { start: 3 }.plan_assign(layout, 1).parts[0].assign(edit items, [1]) fails :chunk(1)
  expect Slice { start: 3 }.plan_delete(layout).parts[0].delete(edit items) fails :chunk(1)
  expect items == before
}

test "a part that keeps nothing still refuses other items than its own" {
  var items: List<Int> = [10, 11]
  expect Slice {}.plan_delete(Chunks([3])).parts[0].delete(edit items) fails :chunk(0)
  expect items == [10, 11]
}

test "a part refuses another number of values, and leaves its chunk alone" {
  var items: List<Int> = [10, 11]
  part = Slice { start: 1 }.plan_assign(Chunks([2, 3]), 2).parts[0]
  expect part.assign(edit items, List.filled(each(0, 1, 3), 7)) fails :value_count(2)
  expect part.delete(edit items) fails :value_count(2)
  expect items == [10, 11]
}

fn sizes_after(sizes: [Int], plan: EditPlan) -> List<Int> {
  var layout = Chunks(sizes)
  layout.update(plan)
  layout.sizes()
}

test "after every small edit, the layout has the plain version's sizes" {
  for sizes in small_layouts {
    layout = Chunks(sizes)
    for slice in slices_within(4) {
      expect sizes_after(sizes, slice.plan_delete(layout))
        == edited(sizes, slice, 0).map(chunk => Int(chunk.size))
      for count in value_counts(slice, layout.length()) {
        expect sizes_after(sizes, slice.plan_assign(layout, count))
          == edited(sizes, slice, count).map(chunk => Int(chunk.size))
      }
    }
  }
}

test "huge chunks are edited from their sizes alone" {
  quintillion = 1_000_000_000_000_000_000
  sizes: List<Int> = [4 * quintillion, 0, 5 * quintillion]
  layout = Chunks(sizes)
  expect sizes_after(sizes, Slice { step: 3 }.plan_delete(layout))
    == [2_666_666_666_666_666_666, 0, 3_333_333_333_333_333_334]
  expect Slice { start: 0, stop: 0 }.plan_assign(layout, quintillion) fails TooLong(_)
  expect sizes_after(sizes, Slice {}.plan_assign(layout, quintillion)) == [quintillion, 0, 0]
}

test "a layout can grow until it fills an Int" {
  most = Int.max_value()
  sizes: List<Int> = [1, 1, most - 4]
  expect sizes_after(sizes, Slice { stop: 2 }.plan_assign(Chunks(sizes), 4)) == [1, 3, most - 4]
}

test "a layout refuses a plan that it has already taken" {
  var layout = Chunks([4, 4])
  plan = Slice { stop: 1 }.plan_delete(layout)
  layout.update(plan)
  expect layout.update(plan) fails :length(8)
  expect layout.sizes() == [3, 4]
}

test "a layout refuses a plan for chunks that it doesn't have" {
  plan = Slice { step: 4 }.plan_delete(Chunks([2, 2, 2]))
  sizes: List<Int> = if each(true, false) { [2, 3, 1] } else { [2, 4] }
  var layout = Chunks(sizes)
  expect layout.update(plan) fails :chunk(2)
  expect layout.sizes() == sizes
}

test "a part deletes items that can't be copied" {
  var items = tickets(4)
  Slice { step: -3 }.plan_delete(Chunks([4, 1])).parts[1].delete(edit items)
  expect numbers(items) == [0, 2, 3]
}

test "a part assigns borrowed items" {
  var words = "one two three".words().list()
  Slice { start: 1 }.plan_assign(Chunks([3]), 1).parts[0].assign(edit words, ["2"])
  expect words.join(" ") == "one 2"
}
