import ./span { earliest, latest }
import ./tests/samples { noon }

test "a deadline is reached on the dot, and passed just after" {
  expect not has_reached(noon - 1us, noon).answer and has_reached(noon, noon).answer
  expect not is_after(noon, noon).answer and is_after(noon + 1us, noon).answer
}

test "an answer expires when the comparison flips, and then never again" {
  expect has_reached(noon - 1h, noon).span.expiry() == noon
  expect has_reached(noon, noon).span.expiry() is none
  expect is_after(noon - 1h, noon).span.expiry() == noon + 1us
  expect is_after(noon + 1h, noon).span.expiry() is none
}

test "an answer stops holding when the clock goes back over the moment" {
  expect not has_reached(noon + 1h, noon).span.has(noon - 1us)
  expect not is_after(noon + 1h, noon).span.has(noon)
}

test "the ends of time can be compared with" {
  expect has_reached(noon, latest).span.expiry() == latest
  expect is_after(noon, latest).span == Span {}
  expect has_reached(noon, earliest).span == Span {}
}
