// A calendar with running totals, so that counting its open time on a wall clock is as quick for
// ten thousand years as for a day. It knows nothing of time zones. Days are numbered from the start
// of 1970, and a wall clock's times are in microseconds since then.

import ./calendars { Calendar, Shift }
import ./local_time { Hours, Weekday }
import ./workdays { Workday, day }

// A calendar's weekly hours. Both lists begin with Monday.
type Week {
  workdays: List<Workday>,
  totals: List<Int>,  // The open time before each day of the week, and then in all of it.
}

fn Week.new(weekly: [Hours]) -> Week {
  workdays = List.filled_by(7, i => Workday.new(shifts_on(Weekday.all[i], weekly)))
  var totals: List<Int> = [0]
  for i in 0..7 {
    totals.push(totals[i] + workdays[i].open_until(day, workdays[(i + 6) % 7]))
  }

  Week { workdays, totals }
}

fn shifts_on(weekday: Weekday, weekly: [Hours]) -> List<Shift> {
  var shifts = List<Shift>()
  for hours in weekly {
    if hours.days.has(weekday) {
      shifts.push(Shift { opens: hours.opens, closes: hours.closes })
    }
  }

  shifts
}

// 1970 began on a Thursday.
fn since_monday(date: Int) -> Int { date + Int(Weekday.thursday) }

fn Week.workday(self, date: Int) -> read Workday { @workdays[since_monday(date).floor_mod(7)] }

// Returns the running total at the start of a date, if no date is special.
fn Week.total_before(self, date: Int) -> Int {
  days = since_monday(date)
  days.floor_div(7) * @totals[7] + @totals[days.floor_mod(7)]
}

pub type Roster {
  week: Week,
  special: Map<Int, Workday>,

  // The special dates and the day after each, in order. Only these can differ from a usual week.
  unusual_dates: List<Int>,

  // How much the dates before each of those add to the usual total, and then how much all do.
  surpluses: List<Int>,
}

pub fn Roster.new(calendar: Calendar) -> Roster {
  week = Week.new(calendar.weekly)
  var special = Map<Int, Workday>(), unusual_dates = List<Int>()
  for entry in calendar.special_dates {
    date = entry.date.day_number()
    special[date] = Workday.new(entry.shifts)
    unusual_dates.push(date)
    unusual_dates.push(date + 1)
  }

  unusual_dates.sort()
  unusual_dates.dedup()
  var surpluses: List<Int> = [0]
  for i, date in unusual_dates {
    usual = week.total_before(date + 1) - week.total_before(date)
    surpluses.push(surpluses[i] + open_on(date, day, week, special) - usual)
  }

  Roster { week, special, unusual_dates, surpluses }
}

// Returns how long it's open on a date, from midnight until a time of day.
fn open_on(date: Int, time_of_day: Int, week: Week, special: Map<Int, Workday>) -> Int {
  previous = special.get(date - 1) else week.workday(date - 1)
  current = special.get(date) else week.workday(date)
  current.open_until(time_of_day, previous)
}

// Returns a running total of open time. Only the difference between two totals means anything.
pub fn Roster.total_at(self, wall: Int) -> Int {
  date = wall.floor_div(day)
  surplus = @surpluses[@unusual_dates.partition_point(unusual => unusual < date)]
  @week.total_before(date) + surplus + open_on(date, wall.floor_mod(day), @week, @special)
}

// Which kind of time to count.
pub type State = open | closed

fn Roster.total_of(self, state: State, wall: Int) -> Int {
  if state is :open { @total_at(wall) } else { wall - @total_at(wall) }
}

// Returns how long it's in a state between two times, which may be in either order.
pub fn Roster.time_in(self, state: State, from: Int, to: Int) -> Int {
  (@total_of(state, to) - @total_of(state, from)).abs()
}

// Returns the furthest time on the way from `from` to `to` that takes no more than `allowance` in a
// state to reach.
pub fn Roster.furthest(self, state: State, from: Int, to: Int, allowance: Int) -> Int {
  base = @total_of(state, from)
  if (@total_of(state, to) - base).abs() <= allowance { return to }

  var near = from, far = to
  while (far - near).abs() > 1 {
    middle = near + (far - near) / 2
    if (@total_of(state, middle) - base).abs() <= allowance { near = middle } else { far = middle }
  }

  near
}
