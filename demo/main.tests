import system { FakeLog, FakeStdout }

test "cooling writes back only the blocks that were hot" {
  var stdout = FakeStdout.new()
  code = with Console = edit stdout, Log = FakeLog.new() { main() }
  expect code == 0
  expect stdout.out.utf8_lossy().lines() == [
    "unused: id label",
    "group: x y dx dy",
    "group: heat",
    "moving changed 32 blocks, and the lowest y is 35",
    "cooling changed 3 blocks, and the first record's heat is 40",
  ]
}
