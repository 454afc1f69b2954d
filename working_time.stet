// Measures a calendar's working time in a time zone. While the zone's offset stays the same, that's
// just open time on the wall clock, so the work here grows only with how often the clocks change.

import zone { Zone }
import ./intervals { Rounded, Rounding }
import ./local_time
import ./roster { Roster, State }
import ./span { Reading, Span, earliest, latest }

// No zone is further from UTC, in microseconds. This is the range of zone.OffsetSeconds.
const widest_offset = 611_999 * 1_000_000

// The way from a moment up to `end`, all of it with one offset, which is in microseconds.
data Leg { end: Moment, offset: Int }

// Returns the first leg of the way from one moment to another, which may be earlier.
fn first_leg(from: Moment, to: Moment, place: Zone) -> Leg {
  offset = local_time.offset_at(if from < to { from } else { from - 1us }, place)
  end = if from < to { min(offset.span.last + 1us, to) } else { max(offset.span.first, to) }
  Leg { end, offset: offset.answer.micros() }
}

pub fn between(from: Moment, to: Moment, roster: Roster, place: Zone) -> Duration {
  var at = from, total = 0
  while at != to {
    Leg { end, offset } = first_leg(at, to, place)
    total += roster.total_at(end.micros() + offset) - roster.total_at(at.micros() + offset)
    at = end
  }

  total * 1us
}

// Returns the furthest moment on the way from `from` to `to` that takes no more than `allowance` in
// a state to reach.
fn furthest(
  state: State,
  from: Moment,
  to: Moment,
  allowance: Duration,
  roster: Roster,
  place: Zone,
) -> Moment {
  var at = from, left = allowance.micros()
  while at != to {
    Leg { end, offset } = first_leg(at, to, place)
    (wall, wall_end) = (at.micros() + offset, end.micros() + offset)
    spent = roster.time_in(state, wall, wall_end)
    if spent > left {
      return at + (roster.furthest(state, wall, wall_end, left) - wall) * 1us
    }

    left -= spent
    at = if spent == 0 { skip_lull(state, end, to, roster) } else { end }
  }

  to
}

// Returns a moment on the way from `from` to `to` that takes no time in a state to reach, in any
// zone. Without this, learning that a calendar never opens again would visit every clock change.
fn skip_lull(state: State, from: Moment, to: Moment, roster: Roster) -> Moment {
  margin = if from < to { widest_offset } else { -widest_offset }
  wall = roster.furthest(state, from.micros() - margin, to.micros() + margin, 0)
  distance = (wall - margin - from.micros()) * 1us
  from + if from < to { max(distance, 0s) } else { min(distance, 0s) }
}

pub fn deadline(start: Moment, amount: Duration, roster: Roster, place: Zone) -> Moment? {
  require amount >= 0s

  if amount == 0s { return start }
  not_yet_due = Span { last: furthest(:open, start, latest, amount - 1us, roster, place) }
  not_yet_due.expiry()
}

fn is_open_at(at: Moment, roster: Roster, place: Zone) -> Bool {
  wall = at.micros() + local_time.offset_at(at, place).answer.micros()
  roster.time_in(:open, wall, wall + 1) > 0
}

pub fn is_open(now: Moment, roster: Roster, place: Zone) -> Reading<Bool> {
  answer = is_open_at(now, roster, place)
  other = if answer { State.closed } else { :open }
  first = furthest(other, now, earliest, 0s, roster, place)

  // This is the moment when it changes, or else the last Moment of all.
  end = furthest(other, now, latest, 0s, roster, place)
  last = if is_open_at(end, roster, place) == answer { end } else { end - 1us }
  Reading { answer, span: Span { first, last } }
}

pub fn next_change(now: Moment, roster: Roster, place: Zone) -> Reading<Moment?> {
  span = is_open(now, roster, place).span
  Reading { answer: span.expiry(), span }
}

pub fn since(
  now: Moment,
  start: Moment,
  unit: Duration,
  rounding: Rounding,
  roster: Roster,
  place: Zone,
) -> Reading<Int> {
  require unit > 0s

  Rounded { count, below, above } =
    intervals.round(between(start, now, roster, place), unit, rounding)
  Reading { answer: count, span: span_around(now, below, above, roster, place) }
}

pub fn until(
  now: Moment,
  end: Moment,
  unit: Duration,
  rounding: Rounding,
  roster: Roster,
  place: Zone,
) -> Reading<Int> {
  require unit > 0s

  Rounded { count, below, above } =
    intervals.round(between(now, end, roster, place), unit, rounding)
  Reading { answer: count, span: span_around(now, above, below, roster, place) }
}

// Returns the moments from `before` earlier than `now` to `after` later, in working time.
fn span_around(
  now: Moment,
  before: Duration,
  after: Duration,
  roster: Roster,
  place: Zone,
) -> Span {
  Span {
    first: furthest(:open, now, earliest, before, roster, place),
    last: furthest(:open, now, latest, after, roster, place),
  }
}
