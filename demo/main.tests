import clock { FakeClock }
import system { FakeStdout }

test "the board wakes for each change, and the office closes on time" {
  var stdout = FakeStdout.new()
  start = try time.parse("2027-01-07T15:58:30Z")
  with Console = edit stdout, Clock = FakeClock { ms: start.ms() } { show_board(100s) }
  expect stdout.out.utf8_lossy().lines() == [
    "16:58:30  Message: just now",
    "16:58:30  Report: due soon",
    "16:58:30  Office: open",
    "16:58:35  Report: due in 3s",
    "16:58:36  Report: due in 2s",
    "16:58:37  Report: due in 1s",
    "16:58:38  Report: overdue",
    "16:58:45  Message: 1 minute ago",
    "16:59:45  Message: 2 minutes ago",
    "17:00:00  Office: closed",
  ]
}
