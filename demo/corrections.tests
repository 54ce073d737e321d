import system { FakeLog, FakeStdout }

test "the corrected totals are the ones compared" {
  var stdout = FakeStdout.new()
  code = with Console = edit stdout, Log = FakeLog.new() { main() }
  expect code == 0
  expect stdout.out.utf8_lossy().lines() == ["2027-01: 125, was 105"]
}
