// Readings of a time zone's wall clock. While the zone's offset from UTC stays the same, a day is
// just a rounded interval and weekly hours are just windows. So each span ends, at the latest, when
// the clocks change.

import bytes { Bytes }
import time { Date, TimeOfDay }
import zone { Zone }
import ./intervals
import ./span { Reading, Span, earliest, latest }
import ./windows { Window }

const day = 24h
const week = 7 * day
const first_monday: Moment = Moment.epoch() + 4 * day

pub type Weekday = monday | tuesday | wednesday | thursday | friday | saturday | sunday

pub const weekdays: List<Weekday> = [:monday, :tuesday, :wednesday, :thursday, :friday]

// Open on each of `days`, from `opens` until just before `closes`. If `closes` isn't later than
// `opens`, it's on the next day.
pub data Hours { days: List<Weekday>, opens: TimeOfDay, closes: TimeOfDay }

Hours is Bytes

pub fn today(now: Moment, place: Zone) -> Reading<Date> {
  offset = offset_at(now, place)
  days = intervals.since(now, Moment.epoch() - offset.answer, day, :down)
  Reading { answer: place.to_local(now).date, span: days.span.intersection(offset.span) }
}

pub fn is_open(now: Moment, schedule: [Hours], place: Zone) -> Reading<Bool> {
  offset = offset_at(now, place)
  var closed = offset.span
  for hours in schedule {
    for weekday in hours.days {
      reading = windows.is_in(now, hours.window(weekday, offset.answer))
      if reading.answer {
        return Reading { answer: true, span: reading.span.intersection(offset.span) }
      }

      closed = closed.intersection(reading.span)
    }
  }

  Reading { answer: false, span: closed }
}

// Returns one day's hours as a weekly window, for clocks that are `offset` ahead of UTC.
fn Hours.window(self, weekday: Weekday, offset: Duration) -> Window {
  opens = @opens.ms_since_midnight() * 1ms
  closes = @closes.ms_since_midnight() * 1ms
  Window {
    start: first_monday + Int(weekday) * day + opens - offset,
    length: if closes > opens { closes - opens } else { closes + day - opens },
    period: week,
  }
}

// Returns how far the zone's clocks are ahead of UTC.
fn offset_at(now: Moment, place: Zone) -> Reading<Duration> {
  // A change at this very moment counts, but `previous_change` misses one in the millisecond that
  // it's given. Changes fall on whole seconds, so this looks back from the next of those.
  first = place.previous_change(now.round_down(1s) + 1s) else earliest
  last = if place.next_change(now) is some(change) { change - 1us } else { latest }
  Reading { answer: place.offset_at(now).seconds * 1s, span: Span { first, last } }
}
