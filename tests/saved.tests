// What a program has saved of the package's types goes on reading back.

import bytes { Bytes }
import codec
import expiry {
  Calendar, Derived, Graph, Reader, Rounding, Shift, SpecialDate, Stamp, Update, Weekday, Window,
}
import ./samples { friday, hours, shift, special }

data Settings is Bytes {
  rounding: Rounding,
  roundings: List<Rounding>,
  day: Weekday?,
  days: List<Weekday>,
  shift: Shift,
  holidays: List<SpecialDate>,
  calendar: Calendar,
  window: Window,
}

// An earlier version of the package wrote this, so don't make it afresh.
const saved_settings: Text =
  "iK8WGyQiKEUpYoGeqbLFRseD9GHFtc3eABsARsMjGwCkk9ZnwMNbwDh7wEGGwKn7wIUNwArqwPAEYsCs"
    + "hMBjSMAyPqICKwimyBmmUaECHqrhyBsALpMCG4Bi7gEZp1Fggm88x7GiAisIpsgZplGhAh6q4cgbAC6T"
    + "AhuAYu4BGadRYKEDGyQequHIYcDDWxuA1qUDG4Bi7gHA8ASCHqrhyBsALpMCG4Bi7gE="

test "settings that were saved by an earlier version read back, and are written the same" {
  holidays: List<SpecialDate> = [special("2027-03-25", "09:00-12:00"), special("2027-03-26")]
  settings = Settings {
    rounding: :nearest,
    roundings: [:down, :up],
    day: :sunday,
    days: Weekday.all,
    shift: shift("09:00-12:00"),
    holidays,
    calendar: Calendar { weekly: [hours([:monday], "09:00-17:00")], special_dates: holidays },
    window: Window { start: Moment.epoch(), length: 10m, period: 1h },
  }

  saved = try codec.from_base64(saved_settings)
  expect bytes.try_decode<Settings>(saved) == settings
  expect bytes.encode(settings) == saved
}

data Screen is Bytes { cell: Derived<Int>, update: Update, stamp: Stamp?, written: Update }

// An earlier version wrote this too.
const saved_screen: Text =
  "hP8Jxg17vGn0g8YNPqqyrmAeAFDLq5pqBmBhYh4AUMurmmoGB4PGDT6qsq5hYh4AUMurmmoGB+BhAGIAYh4AUMurmmoGBw=="

fn one(edit _now: Reader) -> Int { 1 }

test "a cell, an Update and a Stamp that were saved read back, and are written the same" {
  now = friday("12:00")
  var graph = Graph.new(now, 7)
  cell = graph.derive(one)
  update = graph.refresh(now)
  written = Update { changed: Set(), wake: now }
  screen = Screen { cell, update, stamp: update.stamp, written }

  saved = try codec.from_base64(saved_screen)
  expect bytes.try_decode<Screen>(saved) == screen
  expect bytes.encode(screen) == saved
}
