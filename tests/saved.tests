// What a program has saved of the package's types goes on reading back.

import bytes { Bytes }
import codec
import expiry { Calendar, Rounding, Shift, SpecialDate, Weekday, Window }
import ./samples { hours, shift, special }

data Settings is Bytes {
  rounding: Rounding,
  roundings: List<Rounding>,
  day: Weekday?,
  days: List<Weekday>,
  shift: Shift,
  holidays: List<SpecialDate>,
  calendar: Calendar,
  window: Window,
}

// An earlier version of the package wrote this, so don't make it afresh.
const saved_settings: Text =
  "iK8WGyQiKEUpYoGeqbLFRseD9GHFtc3eABsARsMjGwCkk9ZnwMNbwDh7wEGGwKn7wIUNwArqwPAEYsCs"
    + "hMBjSMAyPqICKwimyBmmUaECHqrhyBsALpMCG4Bi7gEZp1Fggm88x7GiAisIpsgZplGhAh6q4cgbAC6T"
    + "AhuAYu4BGadRYKEDGyQequHIYcDDWxuA1qUDG4Bi7gHA8ASCHqrhyBsALpMCG4Bi7gE="

test "settings that were saved by an earlier version read back, and are written the same" {
  holidays: List<SpecialDate> = [special("2027-03-25", "09:00-12:00"), special("2027-03-26")]
  settings = Settings {
    rounding: :nearest,
    roundings: [:down, :up],
    day: :sunday,
    days: Weekday.all,
    shift: shift("09:00-12:00"),
    holidays,
    calendar: Calendar { weekly: [hours([:monday], "09:00-17:00")], special_dates: holidays },
    window: Window { start: Moment.epoch(), length: 10m, period: 1h },
  }

  saved = try codec.from_base64(saved_settings)
  expect bytes.try_decode<Settings>(saved) == settings
  expect bytes.encode(settings) == saved
}
