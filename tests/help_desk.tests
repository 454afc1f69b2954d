// A help desk in Berlin in 2027, when the clocks go forward on 28 March and back on 31 October.

import zone { Zone }
import ./samples {
  always_open, early_sundays, named, never_open, night_shift, office, overlapping, utc,
}

fn berlin() -> Zone { named("Europe/Berlin") }

// Takes a time on Berlin's wall clock in 2027, such as "03-25T10:30".
fn at(text: Str) -> Moment {
  parsed = zone.parse_iso8601("2027-{text}") else panic("it isn't a time")
  :unique(moment) = parsed.moment_in(berlin()) else panic("the clocks don't show it just once")
  moment
}

fn raised() -> Moment { at("03-25T10:30") }

test "working time leaves out holidays, and is negative the other way" {
  expect office().working_time(berlin(), raised(), at("03-30T15:30")) == 8h
  expect office().working_time(berlin(), at("03-30T15:30"), raised()) == -8h
  expect office().working_time(berlin(), raised(), raised()) == 0s
}

test "working time is the real time that passes, whatever the clocks do" {
  expect night_shift().working_time(berlin(), at("03-27T12:00"), at("03-28T12:00")) == 7h
  expect night_shift().working_time(berlin(), at("10-30T12:00"), at("10-31T12:00")) == 9h
  expect early_sundays().working_time(berlin(), at("10-30T12:00"), at("10-31T12:00")) == 2h
}

test "hours that overlap or touch are worked once" {
  expect overlapping().working_time(berlin(), at("01-15T00:00"), at("01-16T00:00")) == 9h
}

const earliest: Moment = Moment.epoch() - (1 << 59) * 1us
const latest: Moment = Moment.epoch() + (1 << 59) * 1us

test "the weekly hours go on beyond the years 0 to 9999" {
  expect always_open().working_time(berlin(), earliest, latest) == latest - earliest
  expect never_open().working_time(berlin(), earliest, latest) == 0s
  start = each(earliest, utc("0000-01-01T00:00") - 72h, utc("9999-12-29T00:00"), latest - 7 * 24h)
  expect office().working_time(berlin(), start, start + 7 * 24h) == 40h
}
