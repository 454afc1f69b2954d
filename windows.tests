import ./span { earliest, latest }
import ./tests/samples { noon }

const lunch: Window = Window { start: noon, length: 1h, period: 24h }

fn is_lunch(after_noon: Duration) -> (Bool, Duration?) {
  reading = is_in(noon + after_noon, lunch)
  (reading.answer, reading.span.expiry().map(expiry => expiry - noon))
}

test "a window has its opening but not its closing" {
  expect is_lunch(-1us) == (false, 0s)
  expect is_lunch(0s) == (true, 1h)
  expect is_lunch(1h - 1us) == (true, 1h)
  expect is_lunch(1h) == (false, 24h)
}

test "a window repeats before its start as well as after" {
  expect is_lunch(48h + 30m) == (true, 49h)
  expect is_lunch(-48h + 30m) == (true, -47h)
  expect is_lunch(-47h) == (false, -24h)
}

test "a window that never opens or never closes never expires" {
  expect is_in(noon, Window { ..lunch, length: 0s }) == Reading { answer: false, span: always }
  expect is_in(noon, Window { ..lunch, length: each(24h, 30h) })
    == Reading { answer: true, span: always }
}

test "a window can be read at the ends of time" {
  expect is_in(latest, lunch).span.expiry() is none
  expect is_in(earliest, lunch).span.first == earliest
}
