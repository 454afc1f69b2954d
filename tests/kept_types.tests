// The types that are used to ask about the time can be kept as values.

import expiry {
  Calendar, Graph, Input, Reader, Rounding, Shift, SpecialDate, Update, Weekday, weekdays,
}
import zone { Zone }
import ./samples { friday, hours, shift, special, utc }

fn is_open_except(edit now: Reader, dates: Input<List<SpecialDate>>) -> Bool {
  calendar = Calendar { weekly: [hours(weekdays, "09:00-17:00")], special_dates: now.get(dates) }
  now.is_working(calendar, Zone.new_utc())
}

test "a list of holidays can be edited" {
  now = friday("10:00")
  var graph = Graph.new(now)
  dates = graph.input<List<SpecialDate>>([])
  sign = graph.derive(is_open_except(_, dates))
  expect graph.refresh(now).wake == friday("17:00") and graph.get(sign)

  holidays: List<SpecialDate> = [special("2027-03-26"), special("2027-03-29")]
  graph.set(dates, holidays)
  expect graph.refresh(now) == Update { changed: Set.of([sign.id]), wake: utc("2027-03-30T09:00") }
  expect not graph.get(sign)

  graph.set(dates, holidays)
  expect graph.refresh(now) == Update { changed: Set(), wake: utc("2027-03-30T09:00") }
}

fn is_open_on(edit now: Reader, day: Input<Weekday>) -> Bool {
  now.is_working(Calendar { weekly: [hours([now.get(day)], "09:00-17:00")] }, Zone.new_utc())
}

test "a weekday can be edited" {
  now = friday("10:00")
  var graph = Graph.new(now)
  day = graph.input(Weekday.friday)
  sign = graph.derive(is_open_on(_, day))
  expect graph.refresh(now).wake == friday("17:00") and graph.get(sign)

  graph.set(day, :monday)
  expect graph.refresh(now) == Update { changed: Set.of([sign.id]), wake: utc("2027-03-29T09:00") }
  expect not graph.get(sign)
}

fn is_open_for(edit now: Reader, times: Input<Shift>) -> Bool {
  today = SpecialDate { ..special("2027-03-26"), shifts: [now.get(times)] }
  now.is_working(Calendar { weekly: [], special_dates: [today] }, Zone.new_utc())
}

test "a shift can be edited" {
  now = friday("10:00")
  var graph = Graph.new(now)
  times = graph.input(shift("09:00-12:00"))
  sign = graph.derive(is_open_for(_, times))
  expect graph.refresh(now).wake == friday("12:00") and graph.get(sign)

  graph.set(times, shift("11:00-12:00"))
  expect graph.refresh(now) == Update { changed: Set.of([sign.id]), wake: friday("11:00") }
  expect not graph.get(sign)
}

fn rounded_minutes(edit now: Reader, start: Moment, rounding: Input<Rounding>) -> Int {
  now.since(start, 1m, now.get(rounding))
}

test "a rounding can be edited" {
  start = friday("12:00")
  var graph = Graph.new(start)
  rounding = graph.input(Rounding.down)
  label = graph.derive(rounded_minutes(_, start, rounding))
  expect graph.refresh(start + 100s).wake == start + 2m and graph.get(label) == 1

  graph.set(rounding, :nearest)
  expect graph.refresh(start + 100s) == Update { changed: Set.of([label.id]), wake: start + 150s }
  expect graph.get(label) == 2
}
