import system { FakeLog, FakeStdout }

test "the demo follows the most urgent job" {
  var stdout = FakeStdout.new()
  code = with Console = edit stdout, Log = FakeLog.new() { main() }
  expect code == 0
  expect stdout.out.utf8_lossy().lines() == [
    "minute 0: backup at 50, of 125 in all",
    "minute 11: report at 63, of 213 in all",
    "minute 31: email at 124, of 373 in all",
    "the less urgent of the first two is backup at 141",
    "refused: the value at position 0 would overflow",
  ]
}
