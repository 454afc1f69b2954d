// What a user says of a calendar: its weekly hours, and the dates that differ from them.

import bytes { Bytes }
import time { Date, TimeOfDay }
import zone { Zone }
import ./local_time { Hours, Weekday, wall_clock }
import ./roster { Roster }
import ./span { earliest }
import ./working_time

// Open from `opens` until just before `closes`. If `closes` isn't later than `opens`, it's on the
// next day.
pub data Shift { opens: TimeOfDay, closes: TimeOfDay }

Shift is Bytes

// Its shifts replace the weekly hours that open on that date, so with none it's a holiday. Hours
// that opened the evening before still run to their end.
pub data SpecialDate { date: Date, shifts: List<Shift> }

SpecialDate is Bytes

// Special dates may be in any order. If one is given twice, the later entry counts.
pub data Calendar { weekly: List<Hours>, special_dates: List<SpecialDate> = [] }

Calendar is Bytes

// The spec functions define what the claims mean. Dates are numbered from the start of 1970, and
// times are in microseconds. They have their own `day_micros`, so that a slip in workdays.stet's
// can't change both them and the code that they check.
const day_micros = 86_400_000_000

// Whether a shift is open at some time after the midnight that began its date.
pub spec fn Shift.covers(self, elapsed: Int) -> Bool {
  opens = @opens.ms_since_midnight() * 1000
  closes = @closes.ms_since_midnight() * 1000
  opens <= elapsed < if opens < closes { closes } else { closes + day_micros }
}

// Whether any weekly hours that open on a day of the week, which is 0 for Monday, cover a time.
pub spec fn covers_weekly(weekly: [Hours], position: Int, elapsed: Int) -> Bool {
  any hours in weekly {
    (any weekday in hours.days { Int(weekday) == position })
      and Shift { opens: hours.opens, closes: hours.closes }.covers(elapsed)
  }
}

// Returns the position of the last entry for a date.
pub spec fn find_date(entries: [SpecialDate], date: Int) -> Int? {
  entries.find_last_where(entry => entry.date.day_number() == date)
}

// Whether any hours that open on a date cover a time.
pub spec fn Calendar.covers(self, date: Int, elapsed: Int) -> Bool {
  if find_date(@special_dates, date) is some(last) {
    any shift in @special_dates[last].shifts { shift.covers(elapsed) }
  } else {
    covers_weekly(@weekly, (date + Int(Weekday.thursday)).floor_mod(7), elapsed)
  }
}

// Whether it's open when a wall clock shows a time.
pub spec fn Calendar.is_open_on(self, wall: Int) -> Bool {
  opaque

  (date, elapsed) = (wall.floor_div(day_micros), wall.floor_mod(day_micros))
  @covers(date, elapsed) or @covers(date - 1, elapsed + day_micros)
}

pub spec fn Calendar.is_open_at(self, place: Zone, at: Moment) -> Bool {
  @is_open_on(wall_clock(at, place))
}

// Counts the microseconds before a moment in which it's open, one by one.
pub spec fn Calendar.worked_before(self, place: Zone, at: Moment) -> Int {
  opaque

  decreases at.micros() - earliest.micros()

  if at == earliest { return 0 }
  @worked_before(place, at - 1us) + Int(@is_open_at(place, at - 1us))
}

pub spec fn Calendar.worked(self, place: Zone, from: Moment, to: Moment) -> Int {
  @worked_before(place, to) - @worked_before(place, from)
}

// Whether `change` is the first moment after `now` at which it opens or closes, or none for never.
pub spec fn Calendar.changes_next(self, place: Zone, now: Moment, change: Moment?) -> Bool {
  opaque

  is_open = @is_open_at(place, now)
  if change is some(moment) and (moment <= now or @is_open_at(place, moment) == is_open) {
    return false
  }

  every at: Moment {
    at < now or (change is some(moment) and at >= moment) or @is_open_at(place, at) == is_open
  }
}

// `changes_next` allows just one answer, so two calls of `next_change` that both meet it agree, as
// `no_answer_goes_stale` says they do. Nothing calls this, since its `about` line has the prover
// apply it wherever a proof has two such answers.
proof fn one_change_is_next(calendar: Calendar, place: Zone, now: Moment, a: Moment?, b: Moment?) {
  require calendar.changes_next(place, now, a) and calendar.changes_next(place, now, b)

  about calendar.changes_next(place, now, a), calendar.changes_next(place, now, b)
  claim a == b
}

// Returns the real time that passes while the calendar is open, from one moment to another. It's
// negative if `to` is the earlier.
pub fn Calendar.working_time(self, place: Zone, from: Moment, to: Moment) -> Duration {
  claim result.micros() == @worked(place, from, to)

  working_time.between(from, to, Roster.new(self), place)
}

// Returns the earliest moment, from `start` on, by which an amount of working time has passed, or
// none if there will never be enough.
pub fn Calendar.deadline(self, place: Zone, start: Moment, amount: Duration) -> Moment? {
  require amount >= 0s
  claim every at: Moment {
    (result is some(due) and at >= due)
      == (at >= start and @worked(place, start, at) >= amount.micros())
  }

  working_time.deadline(start, amount, Roster.new(self), place)
}
