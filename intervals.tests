import ./span { earliest, latest }
import ./tests/samples { noon }

fn minutes(length: Duration, rounding: Rounding) -> Int {
  count = since(noon + length, noon, 1m, rounding).answer
  expect until(noon - length, noon, 1m, rounding).answer == count
  count
}

test minutes {
  0s, :down      => 0
  119s, :down    => 1
  120s, :down    => 2
  -1us, :down    => -1
  0s, :up        => 0
  1us, :up       => 1
  -59s, :up      => 0
  89s, :nearest  => 1
  90s, :nearest  => 2
  -90s, :nearest => -1
  -91s, :nearest => -2
}

test "minutes are counted from the start, and not from the top of the clock's minute" {
  reading = since(noon + 5m + 30s, noon + 17s, 1m, :down)
  expect reading.answer == 5
  expect reading.span.first == noon + 5m + 17s and reading.span.expiry() == noon + 6m + 17s
}

test "a countdown that's rounded up reaches zero on the dot" {
  reading = until(noon - 10s, noon, 1m, :up)
  expect reading.answer == 1 and reading.span.expiry() == noon
}

test "the whole range of time can be measured" {
  expect since(latest, earliest, 1us, :down).answer == 1 << 60
  expect since(latest, noon, 24h, :down).span.expiry() is none
  expect until(earliest, latest, latest - earliest, :up).span.expiry() == latest
}
