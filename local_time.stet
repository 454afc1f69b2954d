// Readings of a time zone's wall clock. While the zone's offset from UTC stays the same, a day is
// just a rounded interval and weekly hours are just windows. So each span ends, at the latest, when
// the clocks change.

import bytes { Bytes }
import time { Date, TimeOfDay }
import zone { Zone }
import ./intervals
import ./span { Reading, Span, earliest, latest }
import ./windows { Window }

const day = 24h
const week = 7 * day
const first_monday: Moment = Moment.epoch() + 4 * day

pub type Weekday = monday | tuesday | wednesday | thursday | friday | saturday | sunday

Weekday is Bytes

pub const weekdays: List<Weekday> = [:monday, :tuesday, :wednesday, :thursday, :friday]

// Open on each of `days`, from `opens` until just before `closes`. If `closes` isn't later than
// `opens`, it's on the next day.
pub data Hours { days: List<Weekday>, opens: TimeOfDay, closes: TimeOfDay }

Hours is Bytes

// What a zone's wall clock shows, in microseconds since it showed the start of 1970.
pub spec fn wall_clock(at: Moment, place: Zone) -> Int {
  at.micros() + place.offset_at(at).seconds * 1_000_000
}

// Beyond these years, lib/zone says nothing of its dates.
pub spec fn is_in_years_0_to_9999(at: Moment) -> Bool {
  time.min_millis <= at.ms() <= time.max_millis
}

// Whether a wall clock is within the hours that open on one weekday.
pub spec fn Hours.are_open_from(self, weekday: Weekday, wall: Int) -> Bool {
  opens = @opens.ms_since_midnight() * 1000
  closes = @closes.ms_since_midnight() * 1000
  time_of_day = wall.floor_mod(day.micros())
  days_later = (wall.floor_div(day.micros()) + Int(Weekday.thursday) - Int(weekday)).floor_mod(7)
  if opens < closes {
    days_later == 0 and opens <= time_of_day < closes
  } else {
    (days_later == 0 and time_of_day >= opens) or (days_later == 1 and time_of_day < closes)
  }
}

// Whether a zone's wall clock is within any of the hours at a moment. It defines `is_open`.
pub spec fn is_within_hours(at: Moment, schedule: [Hours], place: Zone) -> Bool {
  any hours in schedule {
    any weekday in hours.days { hours.are_open_from(weekday, wall_clock(at, place)) }
  }
}

pub fn today(now: Moment, place: Zone) -> Reading<Date> {
  claim result.span.has(now) and result.answer == place.to_local(now).date
  claim every at: Moment {
    if result.span.has(at) and is_in_years_0_to_9999(at) and is_in_years_0_to_9999(now) {
      result.answer == place.to_local(at).date
    }
  }

  offset = offset_at(now, place)
  days = intervals.since(now, Moment.epoch() - offset.answer, day, :down)
  Reading { answer: place.to_local(now).date, span: days.span.intersection(offset.span) }
}

pub fn is_open(now: Moment, schedule: [Hours], place: Zone) -> Reading<Bool> {
  claim result.span.has(now)
  claim every at: Moment {
    if result.span.has(at) { result.answer == is_within_hours(at, schedule, place) }
  }

  offset = offset_at(now, place)
  var closed = offset.span
  for hours in schedule {
    invariant closed.has(now) and offset.span.covers(closed)

    spec before = closed
    for j, weekday in hours.days {
      invariant closed.has(now) and before.covers(closed)
      invariant every at: Moment {
        if closed.has(at) {
          every earlier in hours.days[..j] {
            not hours.are_open_from(earlier, wall_clock(at, place))
          }
        }
      }

      reading = windows.is_in(now, hours.window(weekday, offset.answer))
      if reading.answer {
        return Reading { answer: true, span: reading.span.intersection(offset.span) }
      }

      closed = closed.intersection(reading.span)
    }
  }

  Reading { answer: false, span: closed }
}

// Returns one day's hours as a weekly window, for clocks that are `offset` ahead of UTC.
fn Hours.window(self, weekday: Weekday, offset: Duration) -> Window {
  proved require -week * 2 <= offset <= week * 2
  claim every at: Moment {
    result.is_open_at(at.micros()) == @are_open_from(weekday, at.micros() + offset.micros())
  }

  opens = @opens.ms_since_midnight() * 1ms
  closes = @closes.ms_since_midnight() * 1ms
  Window {
    start: first_monday + Int(weekday) * day + opens - offset,
    length: if closes > opens { closes - opens } else { closes + day - opens },
    period: week,
  }
}

// Returns how far the zone's clocks are ahead of UTC.
pub fn offset_at(now: Moment, place: Zone) -> Reading<Duration> {
  claim result.span.has(now)
  claim every at: Moment {
    if result.span.has(at) { result.answer == place.offset_at(at).seconds * 1s }
  }

  // `previous_change` makes no claims, and misses a change in the millisecond that it's given. So
  // it only says where to start looking forward from.
  var first = min(place.previous_change(now) else earliest, now)
  var next = place.next_change(first)
  while next is some(change) and change <= now {
    invariant first <= now and next == place.next_change(first)
    decreases now.micros() - first.micros()

    first = change
    next = place.next_change(first)
  }

  last = if next is some(change) { change - 1us } else { latest }
  Reading { answer: place.offset_at(now).seconds * 1s, span: Span { first, last } }
}
