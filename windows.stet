// Windows that open again and again at a fixed period. Each span runs from the window's last
// opening or closing up to its next.

import bytes { Bytes }
import ./span { Reading, Span, always }

// Opens at `start`, and at every whole number of periods before and after it. It's open from then
// until just before `length` has passed, so one that's as long as its period never closes.
pub data Window { start: Moment, length: Duration, period: Duration }
  where length >= 0s and period > 0s

Window is Bytes

pub spec fn Window.is_open_at(self, micros: Int) -> Bool {
  (micros - @start.micros()).floor_mod(@period.micros()) < @length.micros()
}

pub fn is_in(now: Moment, window: Window) -> Reading<Bool> {
  claim result.span.has(now)
  claim every time: Moment {
    if result.span.has(time) { result.answer == window.is_open_at(time.micros()) }
  }

  // The answer really does change when it expires.
  claim if result.span.expiry() is some(expiry) {
    result.answer != window.is_open_at(expiry.micros())
  }

  if window.length == 0s { return Reading { answer: false, span: always } }
  if window.length >= window.period { return Reading { answer: true, span: always } }

  phase = (now - window.start).micros().floor_mod(window.period.micros()) * 1us
  is_open = phase < window.length
  (begins, ends) = if is_open { (0s, window.length) } else { (window.length, window.period) }
  Reading {
    answer: is_open,
    span: Span { first: now - (phase - begins), last: now + (ends - phase - 1us) },
  }
}
