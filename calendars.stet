// What a user says of a calendar: its weekly hours, and the dates that differ from them.

import bytes { Bytes }
import time { Date, TimeOfDay }
import zone { Zone }
import ./local_time { Hours }
import ./roster { Roster }
import ./working_time

// Open from `opens` until just before `closes`. If `closes` isn't later than `opens`, it's on the
// next day.
pub data Shift { opens: TimeOfDay, closes: TimeOfDay }

// Its shifts replace the weekly hours that open on that date, so with none it's a holiday. Hours
// that opened the evening before still run to their end.
pub data SpecialDate { date: Date, shifts: List<Shift> }

// Special dates may be in any order. If one is given twice, the later entry counts.
pub data Calendar { weekly: List<Hours>, special_dates: List<SpecialDate> = [] }

Calendar is Bytes

// Returns the real time that passes while the calendar is open, from one moment to another. It's
// negative if `to` is the earlier.
pub fn Calendar.working_time(self, place: Zone, from: Moment, to: Moment) -> Duration {
  working_time.between(from, to, Roster.new(self), place)
}

// Returns the earliest moment, from `start` on, by which an amount of working time has passed, or
// none if there will never be enough.
pub fn Calendar.deadline(self, place: Zone, start: Moment, amount: Duration) -> Moment? {
  require amount >= 0s

  working_time.deadline(start, amount, Roster.new(self), place)
}
