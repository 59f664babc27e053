import slices { InvalidChunks, NotAsPlanned, OutOfRange, TooLong, WrongCount }

test "a failure says what was wrong" {
  expect "{OutOfRange { position: 7, length: 5 }}" == "position 7 is selected, but the length is 5"
  expect "{WrongCount { selected: 3, given: 1 }}"
    == "each position needs one value: 3 selected, 1 given"
  expect "{InvalidChunks.negative_size(2)}" == "chunk 2 has a negative size"
  expect "{InvalidChunks.too_long}" == "the chunks' total size doesn't fit in an Int"
  expect "{TooLong { kept: 9, given: 4 }}"
    == "the length after the edit doesn't fit in an Int: 9 kept, 4 given"
  expect "{NotAsPlanned.chunk(3)}" == "chunk 3 isn't the size that the plan was made for"
  expect "{NotAsPlanned.value_count(2)}" == "the number of values isn't the 2 that was planned"
  expect "{NotAsPlanned.length(8)}" == "the layout's length isn't the 8 that the plan was made for"
}
