import system { FakeLog, FakeStdout }

test "the year to date sets apart a store that closed and one that opened" {
  var stdout = FakeStdout.new()
  code = with Console = edit stdout, Log = FakeLog.new() { main() }
  expect code == 0
  expect stdout.out.utf8_lossy().lines() == [
    "Like for like: 7,590 against 6,900",
    "This year only: 6,490 against missing",
    "Last year only: missing against 6,900",
    "Incomplete: 1,100 against 300",
    "Overall: 15,180 against 14,100",
  ]
}
