import system { FakeLog, FakeStdout }

test "the demo reads only the chunks that it needs" {
  var stdout = FakeStdout.new()
  code = with Console = edit stdout, Log = FakeLog.new() { main() }
  expect code == 0
  expect stdout.out.utf8_lossy().lines() == [
    "every third position, backward: [13, 10, 7, 4, 1]",
    "without the first and the last: [10, 7, 4]",
    "those that are even: [10, 4]",
    "chunk 4 gives [23, 20, 17], which goes at 0",
    "chunk 2 gives [14], which goes at 3",
    "chunk 0 gives [11], which goes at 4",
    "read: [23, 20, 17, 14, 11]",
    "with 0 in place of the first two: [0, 17, 14, 11]",
    "with every other one deleted: [17, 11]",
    "edited in their chunks: [[10, 11, 12, 0], [], [1], [16], [17, 18]]",
    "the last three: [16, 17, 18]",
    "with both ends deleted: [] and [[11, 12, 0], [], [1], [16], [17]]",
  ]
}
