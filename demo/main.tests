import system { FakeLog, FakeStdout }

test "the demo shows a lost month, a month so far and an extra week" {
  var stdout = FakeStdout.new()
  code = with Console = edit stdout, Log = FakeLog.new() { main() }
  expect code == 0
  expect stdout.out.utf8_lossy().lines() == [
    "By month, on 2027-12-10",
    "  Quay 2027-10: 3410, against 3100 in 2026-10",
    "  Quay 2027-11: 3300, against no figures for 2026-11",
    "  Quay 2027-12 (first 10 days): 1100, against 1000 in 2026-12",
    "By week, after the year's end",
    "  Quay 2026-W52: 700, against no figures for 2025-W52",
    "  Quay 2026-W53: 730, against no such period last year",
    "  Quay 2027-W52: 770, against 700 in 2026-W52 and 730 in 2026-W53",
  ]
}
