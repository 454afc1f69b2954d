// Measures a calendar's working time in a time zone. While the zone's offset stays the same, that's
// just open time on the wall clock, so the work here grows only with how often the clocks change.
// Each span has exactly the times around now that give the same answer.

part proofs/working_time

import zone { Zone }
import ./calendars { Calendar }
import ./intervals { Rounded, Rounding, rounds_to }
import ./local_time
import ./roster { Roster, State, slow_count_never_falls }
import ./span { Reading, Span, earliest, latest }

// No zone is further from UTC, in microseconds. This is the range of zone.OffsetSeconds.
const widest_offset = 611_999 * 1_000_000

// The way from a moment up to `end`, all of it with one offset, which is in microseconds.
data Leg { end: Moment, offset: Int }

// Returns the first leg of the way from one moment to another, which may be earlier.
fn first_leg(from: Moment, to: Moment, place: Zone) -> Leg {
  proved require from != to
  claim from < result.end <= to or to <= result.end < from
  claim has_offset(place, from, result.end, result.offset) and result.offset.abs() <= widest_offset

  offset = local_time.offset_at(if from < to { from } else { from - 1us }, place)
  end = if from < to { min(offset.span.last + 1us, to) } else { max(offset.span.first, to) }
  Leg { end, offset: offset.answer.micros() }
}

pub fn between(from: Moment, to: Moment, roster: Roster, place: Zone) -> Duration {
  claim result.micros() == roster.calendar.worked(place, from, to)

  proof time_never_runs_back(roster.calendar, place)
  var at = from, total = 0
  while at != to {
    // Legs that go backward count as negative.
    invariant total == roster.calendar.worked(place, from, at)
    decreases (to - at).abs().micros()

    Leg { end, offset } = first_leg(at, to, place)
    proof leg_is_wall_time(:open, at, end, offset, roster, place)
    (wall, wall_end) = (at.micros() + offset, end.micros() + offset)
    total += roster.running_total(:open, wall_end) - roster.running_total(:open, wall)
    at = end
  }

  total * 1us
}

// Returns the furthest moment on the way from `from` to `to` that takes no more than `allowance` in
// a state to reach.
fn furthest(
  state: State,
  from: Moment,
  to: Moment,
  allowance: Duration,
  roster: Roster,
  place: Zone,
) -> Moment {
  proved require allowance >= 0s
  claim is_between(result, from, to)
  claim every at: Moment {
    if is_between(at, from, to) {
      is_between(at, from, result)
        == (time_in(state, from, at, roster.calendar, place) <= allowance.micros())
    }
  }

  proof time_never_runs_back(roster.calendar, place)
  var at = from, left = allowance.micros()
  while at != to {
    invariant is_between(at, from, to)
    invariant 0 <= left
      and left == allowance.micros() - time_in(state, from, at, roster.calendar, place)
    decreases (to - at).abs().micros()

    Leg { end, offset } = first_leg(at, to, place)
    proof leg_is_wall_time(state, at, end, offset, roster, place)
    (wall, wall_end) = (at.micros() + offset, end.micros() + offset)
    spent = (roster.running_total(state, wall_end) - roster.running_total(state, wall)).abs()
    if spent > left {
      last = at + (roster.furthest(state, wall, wall_end, left) - wall) * 1us
      spec beyond = if from < to { last + 1us } else { last - 1us }
      proof {
        leg_is_wall_time(state, at, last, offset, roster, place)
        leg_is_wall_time(state, at, beyond, offset, roster, place)
      }

      return last
    }

    left -= spent
    at = if spent == 0 { skip_lull(state, end, to, roster) } else { end }
  }

  to
}

// Returns a moment on the way from `from` to `to` that takes no time in a state to reach, in any
// zone. Without this, learning that a calendar never opens again would visit every clock change.
fn skip_lull(state: State, from: Moment, to: Moment, roster: Roster) -> Moment {
  claim is_between(result, from, to)
  claim every place: Zone { time_in(state, from, result, roster.calendar, place) == 0 }

  margin = if from < to { widest_offset } else { -widest_offset }
  wall = roster.furthest(state, from.micros() - margin, to.micros() + margin, 0)
  end = from + (wall - margin - from.micros()) * 1us
  if (end > from) != (to > from) or end == from { return from }
  prove every place: Zone { time_in(state, from, end, roster.calendar, place) == 0 } by {
    lull_is_in_every_zone(state, min(from, end), max(from, end), roster, place)
  }

  end
}

pub fn deadline(start: Moment, amount: Duration, roster: Roster, place: Zone) -> Moment? {
  require amount >= 0s
  claim every at: Moment {
    (result is some(due) and at >= due)
      == (at >= start and roster.calendar.worked(place, start, at) >= amount.micros())
  }

  proof time_never_runs_back(roster.calendar, place)
  if amount == 0s { return start }
  not_yet_due = Span { last: furthest(:open, start, latest, amount - 1us, roster, place) }
  not_yet_due.expiry()
}

// Computes what the spec function `Calendar.is_open_at` defines.
fn look_up_is_open(at: Moment, roster: Roster, place: Zone) -> Bool {
  claim result == roster.calendar.is_open_at(place, at)

  wall = at.micros() + local_time.offset_at(at, place).answer.micros()
  roster.running_total(:open, wall + 1) > roster.running_total(:open, wall)
}

// Whether a span is all the time around `now` for which a calendar stays open, or stays closed.
pub spec fn is_stretch(span: Span, now: Moment, calendar: Calendar, place: Zone) -> Bool {
  answer = calendar.is_open_at(place, now)
  span.has(now)
    and (every at: Moment {
      if span.has(at) { calendar.is_open_at(place, at) == answer }
    })
    and (span.first == earliest or calendar.is_open_at(place, span.first - 1us) != answer)
    and (span.last == latest or calendar.is_open_at(place, span.last + 1us) != answer)
}

pub fn is_open(now: Moment, roster: Roster, place: Zone) -> Reading<Bool> {
  claim result.answer == roster.calendar.is_open_at(place, now)
  claim is_stretch(result.span, now, roster.calendar, place)

  answer = look_up_is_open(now, roster, place)
  other = if answer { State.closed } else { :open }
  first = furthest(other, now, earliest, 0s, roster, place)

  // This is the moment when it changes, or else the last Moment of all.
  end = furthest(other, now, latest, 0s, roster, place)
  last = if look_up_is_open(end, roster, place) == answer { end } else { end - 1us }
  proof lull_is_a_stretch(other, first, now, end, roster.calendar, place)
  Reading { answer, span: Span { first, last } }
}

pub fn next_change(now: Moment, roster: Roster, place: Zone) -> Reading<Moment?> {
  claim result.span.has(now)
  claim every at: Moment {
    result.span.has(at) == roster.calendar.changes_next(place, at, result.answer)
  }

  span = is_open(now, roster, place).span
  Reading { answer: span.expiry(), span }
}

pub fn since(
  now: Moment,
  start: Moment,
  unit: Duration,
  rounding: Rounding,
  roster: Roster,
  place: Zone,
) -> Reading<Int> {
  require unit > 0s
  claim result.span.has(now)
  claim every at: Moment {
    result.span.has(at)
      == rounds_to(roster.calendar.worked(place, start, at), unit.micros(), rounding, result.answer)
  }

  worked = between(start, now, roster, place)
  Rounded { count, below, above } = intervals.round(worked, unit, rounding)
  Reading { answer: count, span: span_around(now, below, above, roster, place) }
}

pub fn until(
  now: Moment,
  end: Moment,
  unit: Duration,
  rounding: Rounding,
  roster: Roster,
  place: Zone,
) -> Reading<Int> {
  require unit > 0s
  claim result.span.has(now)
  claim every at: Moment {
    result.span.has(at)
      == rounds_to(roster.calendar.worked(place, at, end), unit.micros(), rounding, result.answer)
  }

  left = between(now, end, roster, place)
  Rounded { count, below, above } = intervals.round(left, unit, rounding)
  Reading { answer: count, span: span_around(now, above, below, roster, place) }
}

// Returns the moments from `before` earlier than `now` to `after` later, in working time.
fn span_around(
  now: Moment,
  before: Duration,
  after: Duration,
  roster: Roster,
  place: Zone,
) -> Span {
  proved require before >= 0s and after >= 0s
  claim every at: Moment {
    result.has(at) == (-before.micros() <= roster.calendar.worked(place, now, at) <= after.micros())
  }

  proof time_never_runs_back(roster.calendar, place)
  Span {
    first: furthest(:open, now, earliest, before, roster, place),
    last: furthest(:open, now, latest, after, roster, place),
  }
}
