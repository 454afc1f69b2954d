// The stretch of time for which an answer holds.

// The ends of a Moment's range. A span that reaches one of them has no limit on that side.
pub const earliest: Moment = Moment.checked_from_micros(-(1 << 59)) else panic("it's in range")
pub const latest: Moment = Moment.checked_from_micros(1 << 59) else panic("it's in range")

// Both ends are included. A span has a start as well as an end because the clock can move backward.
pub data Span { first: Moment = earliest, last: Moment = latest }

pub const always: Span = Span {}

pub fn Span.has(self, time: Moment) -> Bool { @first <= time <= @last }

pub spec fn Span.covers(self, other: Span) -> Bool { @first <= other.first and other.last <= @last }

pub fn Span.intersection(self, other: Span) -> Span {
  claim every time: Moment { result.has(time) == (@has(time) and other.has(time)) }

  Span { first: max(@first, other.first), last: min(@last, other.last) }
}

// Returns the first moment after the span, or none if it never ends.
pub fn Span.expiry(self) -> Moment? {
  claim every time: Moment {
    (time > @last) == (result is some(expiry) and time >= expiry)
  }

  if @last == latest { none } else { @last + 1us }
}

// An answer to a question about the time, with a span throughout which it's the same.
pub data Reading<T> { answer: T, span: Span }
