import slices { OutOfRange, Slice, WrongCount }
import ./helpers { numbers, tickets }
import ./model { selected, slices_within }

fn letters() -> List<Text> { ["a", "b", "c", "d", "e"] }

test "reading agrees with the plain version" (items: [Text], slice: Slice) {
  expected = selected(slice, items.size).map(position => items[position])
  expect slice.read(items) == expected and slice.resolve(items.size).read(items) == expected
}

fn assigned(slice: Slice, values: Str) -> Text {
  var items = letters()
  slice.assign(edit items, values.char_list().map(letter => "{letter}"))
  items.join("")
}

// These answers are Python's.
test assigned {
  Slice { step: -2 }, "XYZ"                => "ZbYdX"
  Slice { start: 1, stop: 3 }, "WXYZ"      => "aWXYZde"
  Slice { start: 1, stop: -1 }, ""         => "ae"
  Slice { start: 3, stop: 1 }, "X"         => "abcXde"
  Slice { start: 99 }, "X"                 => "abcdeX"
  Slice { stop: -99 }, "X"                 => "Xabcde"
  Slice { start: 3, stop: 3, step: 2 }, "" => "abcde"
}

test "assigning replaces the selected items and no others" {
  for slice in slices_within(6) {
    positions = selected(slice, 5)
    values = positions.map(position => "new {position}")
    var by_slice = letters(), by_selection = letters(), expected = letters()
    for index, position in positions { expected[position] = values[index] }
    slice.assign(edit by_slice, values)
    slice.resolve(5).assign(edit by_selection, values)
    expect by_slice == expected and by_selection == expected
  }
}

test "deleting keeps the other items in order" {
  for slice in slices_within(6) {
    var by_slice = letters(), by_selection = letters(), expected = letters()
    for position in reverse selected(slice, 5).sorted() { expected.remove(position) }
    slice.delete(edit by_slice)
    slice.resolve(5).delete(edit by_selection)
    expect by_slice == expected and by_selection == expected
  }
}

test "adjacent items are deleted forward or backward" {
  slice = each(Slice { start: 1, stop: 4 }, Slice { start: 3, stop: 0, step: -1 })
  var items: List<Int> = [10, 11, 12, 13, 14, 15, 16]
  if each(true, false) { slice.delete(edit items) } else { slice.resolve(7).delete(edit items) }
  expect items == [10, 14, 15, 16]
}

test "adjacent positions that reach past the list aren't deleted" {
  var items: List<Int> = [10, 11, 12]
  selection = Slice { start: 1, stop: 4 }.resolve(7)
  expect selection.delete(edit items) fails OutOfRange { position: 3, length: 3 }
  expect items == [10, 11, 12]
}

test "items that can't be copied can be deleted" {
  var items = tickets(5)
  Slice { step: -3 }.delete(edit items)
  expect numbers(items) == [0, 2, 3]
  Slice { stop: 2 }.delete(edit items)
  expect numbers(items) == [3]
}

test "items may be borrowed" {
  var words = "one two three four".words().list()
  Slice { step: 2 }.assign(edit words, ["1", "3"])
  Slice { start: -1 }.delete(edit words)
  expect Slice { step: -1 }.read(words).join(" ") == "3 two 1"
}

test "the wrong number of values changes nothing" {
  var items = letters()
  expect Slice { step: -1 }.assign(edit items, ["x"]) fails WrongCount { selected: 5, given: 1 }
  expect Slice {}.resolve(5).assign(edit items, ["x"]) fails WrongCount { selected: 5, given: 1 }
  expect items == letters()
}

test "too few or too many values are reported with both counts" {
  var items = letters()
  slice = Slice { step: each(2, -2) }
  values: List<Text> = List.filled(each(0, 2, 4, 6), "x")
  expected = WrongCount { selected: 3, given: values.size }
  expect slice.assign(edit items, values) fails WrongCount(failure) and failure == expected
  expect slice.resolve(5).assign(edit items, values) fails WrongCount(other) and other == expected
  expect items == letters()
}

test "a selection that doesn't fit is reported before a wrong number of values" {
  var items = letters()
  selection = Slice { step: each(4, -4) }.resolve(9)
  values: List<Text> = List.filled(each(0, 2, 4), "x")
  expect selection.assign(edit items, values) fails OutOfRange { position: 8, length: 5 }
  expect items == letters()
}

test "a selection that reaches past the list changes nothing" {
  var items = letters()
  selection = Slice { step: 5 }.resolve(6)
  expect selection.read(items) fails OutOfRange { position: 5, length: 5 }
  expect selection.delete(edit items) fails OutOfRange { position: 5, length: 5 }
  expect selection.assign(edit items, ["x", "y"]) fails OutOfRange { position: 5, length: 5 }
  expect items == letters()
}

test "a backward selection that doesn't fit reports its highest position, which comes first" {
  var items = letters()
  selection = Slice { step: -4 }.resolve(10)
  expect selection.positions() == [9, 5, 1]
  expect selection.read(items) fails OutOfRange { position: 9, length: 5 }
  expect selection.delete(edit items) fails OutOfRange { position: 9, length: 5 }
  expect selection.assign(edit items, ["x", "y", "z"]) fails OutOfRange { position: 9, length: 5 }
  expect items == letters()
}
