import system { FakeLog, FakeStdout }

test "the jammed queue stalls, and every page is printed in the end" {
  var stdout = FakeStdout.new()
  code = with Console = edit stdout, Log = FakeLog.new() { main() }
  expect code == 0
  expect stdout.out.utf8_lossy().lines() == [
    "0s: mono sent 3 pages, 3 spooled",
    "0s: mono sent 3 pages, 6 spooled",
    "0s: mono sent 4 pages, 10 spooled",
    "1s: mono sent 2 pages, 8 spooled",
    "2s: color sent 6 pages, 10 spooled",
    "2s: color sent 4 pages, 14 spooled",
    "4s: mono sent 5 pages, 15 spooled",
    "7s: color stalled for 5s (window: stream)",
    "8s: color stalled for 6s (window: stream)",
    "9s: color stalled for 7s (window: stream)",
    "10s: color sent 5 pages, 7 spooled",
    "12s: printed all 32 pages",
  ]
}
