// Times, zones and calendars that several files of tests use, and short ways to write them.

import expiry { Calendar, Hours, Shift, SpecialDate, Weekday, weekdays }
import time { Date, TimeOfDay }
import tzdata
import zone { Zone }

// This is on Thursday 1 January 1970.
pub const noon: Moment = Moment.epoch() + 12h

// Takes a text such as "2027-03-25T10:30" or "2027-03-25T10:30:15".
pub fn utc(text: Str) -> Moment {
  time.parse("{text}:00Z") else time.parse("{text}Z") else panic("it isn't a time")
}

// Takes a time on Friday 26 March 2027 in UTC, such as "10:30" or "10:30:15".
pub fn friday(time_of_day: Str) -> Moment { utc("2027-03-26T{time_of_day}") }

pub fn named(name: Str) -> Zone { tzdata.load(name) else panic("it isn't a zone") }

// Between them, these have a change of half an hour, one at midnight, and a day that was skipped.
pub const odd_zones: List<Text> = [
  "Europe/Berlin", "Australia/Lord_Howe", "America/Sao_Paulo", "Pacific/Apia",
]

pub const every_day: List<Weekday> = weekdays + [:saturday, :sunday]

// Takes a text such as "09:00-17:00".
pub fn shift(times: Str) -> Shift {
  Shift {
    opens: TimeOfDay.parse(times[..5]) else panic("it isn't a time of day"),
    closes: TimeOfDay.parse(times[6..]) else panic("it isn't a time of day"),
  }
}

pub fn hours(days: [Weekday], times: Str) -> Hours {
  Shift { opens, closes } = shift(times)
  Hours { days, opens, closes }
}

// Takes any number of shifts, with spaces between them.
pub fn special(date: Str, times: Str = "") -> SpecialDate {
  SpecialDate {
    date: Date.parse(date) else panic("it isn't a date"),
    shifts: times.words().map(word => shift(word)),
  }
}

pub fn nine_to_five() -> Calendar { Calendar { weekly: [hours(weekdays, "09:00-17:00")] } }

pub fn office() -> Calendar {
  Calendar {
    ..nine_to_five(),
    special_dates: [
      special("2027-03-25", "09:00-12:00"),
      special("2027-03-26"),
      special("2027-03-29"),
      special("2027-04-03", "10:00-14:00"),
    ],
  }
}

pub fn night_shift() -> Calendar {
  Calendar { weekly: [hours(every_day, "22:00-06:00")], special_dates: [special("2027-03-26")] }
}

pub fn early_sundays() -> Calendar { Calendar { weekly: [hours([:sunday], "01:00-02:30")] } }

pub fn overlapping() -> Calendar {
  Calendar {
    weekly: ["09:00-13:00", "12:00-17:00", "17:00-18:00"].map(times => hours(every_day, times)),
  }
}

pub fn always_open() -> Calendar { Calendar { weekly: [hours(every_day, "00:00-00:00")] } }
pub fn never_open() -> Calendar { Calendar { weekly: [] } }
