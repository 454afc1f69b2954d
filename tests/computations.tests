// Computations that several files of tests use.

import expiry { Derived, Input, Reader }

pub fn is_overdue(edit now: Reader, deadline: Input<Moment>) -> Bool {
  now.has_reached(now.get(deadline))
}

pub fn minutes_since(edit now: Reader, start: Input<Moment>) -> Int {
  now.since(now.get(start), 1m)
}

pub fn count_true(edit now: Reader, flags: Input<List<Derived<Bool>>>) -> Int {
  now.get(flags).count(flag => now.get(flag))
}

pub fn minutes_left(edit now: Reader, end: Moment) -> Int {
  if now.has_reached(end) { 0 } else { now.until(end, 1m) }
}
