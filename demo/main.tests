import system { FakeLog, FakeStdout }

test "the jammed queue stalls, and every page is printed in the end" {
  var stdout = FakeStdout.new()
  code = with Console = edit stdout, Log = FakeLog.new() { main() }
  expect code == 0
  expect stdout.out.utf8_lossy().lines() == [
    "0s: color sent 6 pages, 6 spooled",
    "0s: color sent 4 pages, 10 spooled",
    "2s: mono sent 3 pages, 13 spooled",
    "2s: mono sent 3 pages, 16 spooled",
    "4s: mono sent 4 pages, 14 spooled",
    "4s: mono sent 2 pages, 16 spooled",
    "5s: color stalled for 5s (window: both)",
    "6s: mono sent 5 pages, 15 spooled",
    "6s: color stalled for 6s (window: both)",
    "7s: color stalled for 7s (window: both)",
    "8s: color stalled for 8s (window: stream)",
    "9s: color stalled for 9s (window: stream)",
    "10s: color sent 5 pages, 7 spooled",
    "12s: printed all 32 pages",
  ]
}
