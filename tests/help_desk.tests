// A help desk in Berlin in 2027, when the clocks go forward on 28 March and back on 31 October.

import expiry { Calendar, Graph, Reader }
import zone { Zone }
import ./panics { panic_of }
import ./samples {
  always_open, early_sundays, named, never_open, night_shift, office, overlapping, special, utc,
}

fn berlin() -> Zone { named("Europe/Berlin") }

// Takes a time on Berlin's wall clock in 2027, such as "03-25T10:30".
fn at(text: Str) -> Moment {
  parsed = zone.parse_iso8601("2027-{text}") else panic("it isn't a time")
  :unique(moment) = parsed.moment_in(berlin()) else panic("the clocks don't show it just once")
  moment
}

fn raised() -> Moment { at("03-25T10:30") }

test "working time leaves out holidays, and is negative the other way" {
  expect office().working_time(berlin(), raised(), at("03-30T15:30")) == 8h
  expect office().working_time(berlin(), at("03-30T15:30"), raised()) == -8h
  expect office().working_time(berlin(), raised(), raised()) == 0s
}

test "working time is the real time that passes, whatever the clocks do" {
  expect night_shift().working_time(berlin(), at("03-27T12:00"), at("03-28T12:00")) == 7h
  expect night_shift().working_time(berlin(), at("10-30T12:00"), at("10-31T12:00")) == 9h
  expect early_sundays().working_time(berlin(), at("10-30T12:00"), at("10-31T12:00")) == 2h
}

test "hours that overlap or touch are worked once" {
  expect overlapping().working_time(berlin(), at("01-15T00:00"), at("01-16T00:00")) == 9h
}

test "a deadline is the earliest moment by which the time has been worked" {
  expect office().deadline(berlin(), raised(), 8h) == at("03-30T15:30")
  expect office().deadline(berlin(), raised(), 90m) == at("03-25T12:00")
  expect office().deadline(berlin(), raised(), 90m + 1us) == at("03-30T09:00") + 1us
  expect office().deadline(berlin(), at("03-27T12:00"), 0s) == at("03-27T12:00")
  expect office().deadline(berlin(), at("03-27T12:00"), 1h) == at("03-30T10:00")
}

test "there's no deadline if there will never be enough time" {
  expect never_open().deadline(berlin(), at("01-15T12:00"), 1s) is none
  expect never_open().deadline(berlin(), at("01-15T12:00"), 0s) == at("01-15T12:00")

  once = Calendar { weekly: [], special_dates: [special("9000-07-01", "09:00-10:00")] }
  expect once.deadline(berlin(), raised(), 1h) == utc("9000-07-01T08:00")
  expect once.deadline(berlin(), raised(), 1h + 1us) is none

  skipped = Calendar { weekly: [], special_dates: [special("2027-03-28", "02:00-03:00")] }
  expect skipped.deadline(berlin(), raised(), 1us) is none
}

fn plain_units(edit now: Reader, unit: Duration) -> Int { now.since(raised(), unit) }

fn refusal_of(take compute: fn(edit Reader) -> Int) -> Text {
  panic_of(() => {
    var graph = Graph.new(raised())
    _ = graph.get(graph.derive(compute))
  })
}

test "a negative amount is refused, as a unit of zero is" {
  refusal = panic_of(() => { _ = office().deadline(berlin(), raised(), -1us) })
  expect refusal != "no panic" and refusal == refusal_of(plain_units(_, 0s))
}

const earliest: Moment = Moment.epoch() - (1 << 59) * 1us
const latest: Moment = Moment.epoch() + (1 << 59) * 1us

test "the weekly hours go on beyond the years 0 to 9999" {
  expect always_open().working_time(berlin(), earliest, latest) == latest - earliest
  expect never_open().working_time(berlin(), earliest, latest) == 0s
  start = each(earliest, utc("0000-01-01T00:00") - 72h, utc("9999-12-29T00:00"), latest - 7 * 24h)
  expect office().working_time(berlin(), start, start + 7 * 24h) == 40h
}

test "a deadline can be as late as the last Moment" {
  expect office().deadline(berlin(), utc("9999-12-31T15:00"), 2h) == utc("9999-12-31T09:00") + 72h
  expect always_open().deadline(berlin(), earliest, latest - earliest) == latest
  expect always_open().deadline(berlin(), earliest + 1us, latest - earliest) is none
  expect office().deadline(berlin(), latest, 1us) is none
}
