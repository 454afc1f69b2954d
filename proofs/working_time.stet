// Lemmas that tie time on the wall clock to working time.

part of working_time

spec fn is_between(at: Moment, a: Moment, b: Moment) -> Bool { a <= at <= b or b <= at <= a }

// Whether a zone has one offset for all the time between two moments, which may be in either order.
spec fn has_offset(place: Zone, a: Moment, b: Moment, offset: Int) -> Bool {
  every at: Moment {
    if a <= at < b or b <= at < a { place.offset_at(at).seconds * 1_000_000 == offset }
  }
}

spec fn time_before(state: State, at: Moment, calendar: Calendar, place: Zone) -> Int {
  worked = calendar.worked_before(place, at)
  if state is :open { worked } else { at.micros() - worked }
}

// How long a calendar is in a state between two moments, which may be in either order.
spec fn time_in(state: State, a: Moment, b: Moment, calendar: Calendar, place: Zone) -> Int {
  (time_before(state, b, calendar, place) - time_before(state, a, calendar, place)).abs()
}

pub proof fn work_fits_in(from: Moment, to: Moment, calendar: Calendar, place: Zone) {
  require from <= to
  decreases to.micros() - from.micros()
  claim 0 <= calendar.worked(place, from, to) <= to.micros() - from.micros()

  if from < to { work_fits_in(from, to - 1us, calendar, place) }
}

proof fn time_never_runs_back(calendar: Calendar, place: Zone) {
  claim every from: Moment {
    every to: Moment {
      if from <= to {
        0 <= calendar.worked(place, from, to) <= to.micros() - from.micros()
      }
    }
  } by {
    work_fits_in(from, to, calendar, place)
  }
}

proof fn leg_is_wall_time(
  state: State,
  a: Moment,
  b: Moment,
  offset: Int,
  roster: Roster,
  place: Zone,
) {
  require has_offset(place, a, b, offset) and offset.abs() <= widest_offset
  decreases (b.micros() - a.micros()).abs()
  claim time_before(state, b, roster.calendar, place)
      - time_before(state, a, roster.calendar, place)
    == roster.slow_count(state, b.micros() + offset) - roster.slow_count(state, a.micros() + offset)

  if a < b { leg_is_wall_time(state, a, b - 1us, offset, roster, place) }
  if b < a { leg_is_wall_time(state, a - 1us, b, offset, roster, place) }
}

proof fn lull_is_in_every_zone(
  state: State,
  from: Moment,
  to: Moment,
  roster: Roster,
  place: Zone,
) {
  require from <= to
  require roster.slow_count(state, from.micros() - widest_offset)
    == roster.slow_count(state, to.micros() + widest_offset)
  decreases to.micros() - from.micros()
  claim time_in(state, from, to, roster.calendar, place) == 0

  if from < to {
    (low, high) = (from.micros() - widest_offset, to.micros() + widest_offset)
    wall = local_time.wall_clock(to - 1us, place)
    slow_count_never_falls(roster, state, low, wall)
    slow_count_never_falls(roster, state, wall + 1, high)
    lull_is_in_every_zone(state, from, to - 1us, roster, place)
  }
}

// A calendar is never in a state during a lull, which is all the time around `now` that takes none
// of that state to reach. It's in that state at each end.
proof fn lull_is_a_stretch(
  state: State,
  first: Moment,
  now: Moment,
  end: Moment,
  calendar: Calendar,
  place: Zone,
) {
  require first <= now <= end
  require time_in(state, now, first, calendar, place) == 0
    and time_in(state, now, end, calendar, place) == 0
  require first == earliest or time_in(state, now, first - 1us, calendar, place) > 0
  require end == latest or time_in(state, now, end + 1us, calendar, place) > 0
  claim first == earliest or calendar.is_open_at(place, first - 1us) == (state is :open)
  claim end == latest or calendar.is_open_at(place, end) == (state is :open)
  claim every at: Moment {
    if first <= at < end { calendar.is_open_at(place, at) != (state is :open) }
  } by {
    if first <= at < end {
      work_fits_in(first, at, calendar, place)
      work_fits_in(at + 1us, end, calendar, place)
    }
  }
}
