// Measures the time since or until a moment in whole units. Each span has exactly the times that
// give the same count.

import bytes { Bytes }
import ./span { Reading, Span }

// Down is toward the lower number, even below zero, and nearest takes a half up.
pub type Rounding = down | up | nearest

Rounding is Bytes

// Whether `length` is `count` units when it's rounded. Both lengths are in microseconds.
pub spec fn rounds_to(length: Int, unit: Int, rounding: Rounding, count: Int) -> Bool {
  excess = length - count * unit
  match rounding {
    :down => 0 <= excess < unit
    :up => -unit < excess <= 0
    :nearest => -unit <= 2 * excess < unit
  }
}

pub fn since(now: Moment, start: Moment, unit: Duration, rounding: Rounding) -> Reading<Int> {
  require unit > 0s
  claim result.span.has(now)
  claim every time: Moment {
    result.span.has(time)
      == rounds_to(time.micros() - start.micros(), unit.micros(), rounding, result.answer)
  }

  Rounded { count, below, above } = round(now - start, unit, rounding)
  Reading { answer: count, span: Span { first: now - below, last: now + above } }
}

pub fn until(now: Moment, end: Moment, unit: Duration, rounding: Rounding) -> Reading<Int> {
  require unit > 0s
  claim result.span.has(now)
  claim every time: Moment {
    result.span.has(time)
      == rounds_to(end.micros() - time.micros(), unit.micros(), rounding, result.answer)
  }

  Rounded { count, below, above } = round(end - now, unit, rounding)
  Reading { answer: count, span: Span { first: now - above, last: now + below } }
}

// A length in whole units, and how much shorter or longer it could be with the same count.
pub data Rounded { count: Int, below: Duration, above: Duration }

pub fn round(length: Duration, unit: Duration, rounding: Rounding) -> Rounded {
  require unit > 0s

  step = unit.micros()
  bias = match rounding {
    :down => 0
    :up => step - 1
    :nearest => step / 2
  }

  biased = length.micros() + bias
  below = biased.floor_mod(step) * 1us
  Rounded { count: biased.floor_div(step), below, above: unit - below - 1us }
}
