import ./calendars { SpecialDate }
import ./tests/samples { every_day, hours, night_shift, office, special, utc }

fn open_between(calendar: Calendar, from: Str, to: Str) -> Duration {
  roster = Roster.new(calendar)
  (roster.running_total(:open, utc(to).micros()) - roster.running_total(:open, utc(from).micros()))
    * 1us
}

fn open_on_26_march(weekly: [Hours], special_dates: [SpecialDate]) -> Duration {
  open_between(Calendar { weekly, special_dates }, "2027-03-26T00:00", "2027-03-27T00:00")
}

test "special dates replace the weekly hours" {
  expect open_between(office(), "2027-03-15T00:00", "2027-03-22T00:00") == 40h
  expect open_between(office(), "2027-03-22T00:00", "2027-03-29T00:00") == 27h
  expect open_between(office(), "2027-03-29T00:00", "2027-04-05T00:00") == 36h
  expect open_between(office(), "1969-12-29T10:00", "1970-01-05T11:30") == 41h + 30m
}

test "hours that overlap or touch count once" {
  weekly = ["12:00-17:00", "17:00-18:00", "09:00-13:00", "10:00-11:00"].map(
    times => hours(every_day, times)
  )
  expect open_on_26_march(weekly, []) == 9h
  expect open_on_26_march(night_shift().weekly, [special("2027-03-26", "05:00-08:00")]) == 8h
}

test "a holiday keeps the end of the night before, and loses all of its own night" {
  expect open_between(night_shift(), "2027-03-26T00:00", "2027-03-27T22:00") == 6h
  expect open_on_26_march([], [special("2027-03-25", "20:00-20:00"), special("2027-03-26")]) == 20h
}

test "the later entry for a date counts" {
  (closed, short) = (special("2027-03-26"), special("2027-03-26", "09:00-10:00"))
  expect open_on_26_march(office().weekly, [closed, special("2027-01-01"), short]) == 1h
  expect open_on_26_march(office().weekly, [short, special("2027-12-25"), closed]) == 0s
}
