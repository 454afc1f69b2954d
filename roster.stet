// A calendar with running totals, so that counting its open time on a wall clock is as quick for
// ten thousand years as for a day. It knows nothing of time zones. Days are numbered from the start
// of 1970, and a wall clock's times are in microseconds since then.
//
// `running_total` computes the answer, from `open_before` and `open_before_date`. The spec function
// `slow_count`, at the end, defines what it has to be.

part proofs/roster

import time { DayNumber }
import ./calendars { Calendar, Shift, covers_weekly, find_date }
import ./local_time { Hours, Weekday }
import ./workdays { Elapsed, Workday, day_micros, open_until_counts }

// These have room for what any zone's wall clock shows at any Moment.
const wall_limit = 1 << 60
const date_limit = 1 << 24

pub type Wall = Int where -wall_limit <= it <= wall_limit
type DateNumber = Int where -date_limit <= it <= date_limit

type WeekTotal = Int where 0 <= it <= 7 * day_micros
type Surplus = Int where -wall_limit <= it <= wall_limit

// A calendar's weekly hours. Both lists begin with Monday.
type Week {
  workdays: List<Workday>,
  totals: List<WeekTotal>,  // The open time before each day of the week, and then in all of it.
} where workdays.size == 7 and totals.size == 8
  claim @totals[0] == 0
  claim every i in 0..7 {
    @totals[i + 1] == @totals[i] + @workdays[i].open_until(day_micros, @workdays[(i + 6) % 7])
  }

fn Week.new(weekly: [Hours]) -> Week {
  claim every i in 0..7 {
    every elapsed: Int {
      result.workdays[i].covers(elapsed) == covers_weekly(weekly, i, elapsed)
    }
  }

  var workdays = List<Workday>()
  for i in 0..7 {
    workdays.push(Workday.new(shifts_on(Weekday.all[i], weekly)))
  }

  var totals: List<WeekTotal> = [0]
  for i in 0..7 {
    invariant every j in 0..i {
      totals[j + 1] == totals[j] + workdays[j].open_until(day_micros, workdays[(j + 6) % 7])
    }

    totals.push(totals[i] + workdays[i].open_until(day_micros, workdays[(i + 6) % 7]))
  }

  Week { workdays, totals }
}

fn shifts_on(weekday: Weekday, weekly: [Hours]) -> List<Shift> {
  claim every elapsed: Int {
    (any shift in result { shift.covers(elapsed) }) == covers_weekly(weekly, Int(weekday), elapsed)
  }

  var shifts = List<Shift>()
  for hours in weekly {
    if hours.days.has(weekday) {
      shifts.push(Shift { opens: hours.opens, closes: hours.closes })
    }
  }

  shifts
}

// 1970 began on a Thursday.
fn since_monday(date: DateNumber) -> Int { date + Int(Weekday.thursday) }

fn Week.workday(self, date: DateNumber) -> read Workday {
  @workdays[since_monday(date).floor_mod(7)]
}

// Returns a running total of open time at the start of a date, if no date is special.
fn Week.open_before_date(self, date: DateNumber) -> Int {
  days = since_monday(date)
  days.floor_div(7) * @totals[7] + @totals[days.floor_mod(7)]
}

// The workday for each date.
type Days { week: Week, special: Map<Int, Workday> }

fn Days.new(calendar: Calendar) -> Days {
  claim result.are_those_of(calendar)
  claim every date, _ in result.special { DayNumber.of(date) is not none }

  var special = Map<Int, Workday>()
  for done, entry in calendar.special_dates {
    invariant every date, _ in special { DayNumber.of(date) is not none }
    invariant every date: Int {
      special.has(date) == (find_date(calendar.special_dates[..done], date) is not none)
    }

    invariant every date, workday in special {
      find_date(calendar.special_dates[..done], date) is some(last) and every elapsed: Int {
        workday.covers(elapsed)
          == any shift in calendar.special_dates[last].shifts { shift.covers(elapsed) }
      }
    }

    special[entry.date.day_number()] = Workday.new(entry.shifts)
  }

  Days { week: Week.new(calendar.weekly), special }
}

spec fn Days.are_those_of(self, calendar: Calendar) -> Bool {
  every date: DateNumber {
    every elapsed: Int {
      @workday(date).covers(elapsed) == calendar.covers(date, elapsed)
    }
  }
}

fn Days.workday(self, date: DateNumber) -> read Workday {
  @special.get(date) else @week.workday(date)
}

// Returns how long it's open on a date, from midnight until a time of day.
fn Days.open_on(self, date: DateNumber, time_of_day: Elapsed) -> Int {
  require date > -date_limit

  @workday(date).open_until(time_of_day, @workday(date - 1))
}

// Returns how much longer it's open on a date than it would be if no date were special.
fn Days.surplus_on(self, date: DateNumber) -> Int {
  require date > -date_limit

  @open_on(date, day_micros) - @week.workday(date).open_until(day_micros, @week.workday(date - 1))
}

pub type Roster {
  pub readonly calendar: ProofOnly<Calendar>,
  days: Days,

  // The special dates and the day after each, in order. Only these can differ from a usual week.
  unusual_dates: List<DateNumber>,

  // How much the dates before each of those add to the usual total, and then how much all do.
  surpluses: List<Surplus>,
} where surpluses.size == unusual_dates.size + 1
  claim @days.are_those_of(@calendar)
  claim every date, _ in @days.special { has_date_and_next(@unusual_dates, date) }
  claim every i, date in @unusual_dates {
    every j in 0..i { @unusual_dates[j] < date }
  }
  claim every i, date in @unusual_dates {
    date > -date_limit and @surpluses[i + 1] == @surpluses[i] + @days.surplus_on(date)
  }

spec fn has_date_and_next(dates: [DateNumber], wanted: Int) -> Bool {
  (any date in dates { date == wanted }) and any date in dates { date == wanted + 1 }
}

pub fn Roster.new(calendar: Calendar) -> Roster {
  claim identical(result.calendar, calendar)

  days = Days.new(calendar)
  var unusual_dates = List<DateNumber>()
  for date, _ in days.special {
    invariant every done, _ in days.special {
      _rest.has(done) or has_date_and_next(unusual_dates, done)
    }

    unusual_dates.push(date)
    unusual_dates.push(date + 1)
  }

  unusual_dates.sort()
  unusual_dates.dedup()
  var surpluses: List<Surplus> = [0]
  for i, date in unusual_dates {
    invariant every j in 0..i {
      surpluses[j + 1] == surpluses[j] + days.surplus_on(unusual_dates[j])
    }

    surpluses.push(surpluses[i] + days.surplus_on(date))
  }

  Roster { calendar: proof_only(calendar), days, unusual_dates, surpluses }
}

// Returns a running total of open time at the start of a date.
fn Roster.open_before_date(self, date: DateNumber) -> Int {
  @days.week.open_before_date(date)
    + @surpluses[@unusual_dates.partition_point(unusual => unusual < date)]
}

// Returns a running total of open time at any time on the wall clock.
fn Roster.open_before(self, wall: Wall) -> Int {
  date = wall.floor_div(day_micros)
  @open_before_date(date) + @days.open_on(date, wall.floor_mod(day_micros))
}

// Which kind of time to count.
pub type State = open | closed

// Returns a running total of the time in a state. Only the difference between two totals means
// anything.
pub fn Roster.running_total(self, state: State, wall: Wall) -> Int {
  claim result == @slow_count(state, wall)

  proof open_before_matches_slow_count(self, wall)
  if state is :open { @open_before(wall) } else { wall - @open_before(wall) }
}

// Returns the furthest time on the way from `from` to `to` that takes no more than `allowance` in a
// state to reach.
pub fn Roster.furthest(self, state: State, from: Wall, to: Wall, allowance: Int) -> Wall {
  proved require allowance >= 0
  claim min(from, to) <= result <= max(from, to)
  claim (@slow_count(state, result) - @slow_count(state, from)).abs() <= allowance
  claim result == to
    or (@slow_count(state, result + (to - from).sign()) - @slow_count(state, from)).abs()
      > allowance

  base = @running_total(state, from)
  if (@running_total(state, to) - base).abs() <= allowance { return to }

  var near: Wall = from, far: Wall = to
  while (far - near).abs() > 1 {
    invariant from <= near < far <= to or to <= far < near <= from
    invariant (@slow_count(state, near) - base).abs()
      <= allowance
      < (@slow_count(state, far) - base).abs()
    decreases (far - near).abs()

    middle = near + (far - near) / 2
    if (@running_total(state, middle) - base).abs() <= allowance {
      near = middle
    } else {
      far = middle
    }
  }

  near
}

// Defines what `running_total` has to give, by counting each microsecond in turn.
pub spec fn Roster.slow_count(self, state: State, wall: Wall) -> Int {
  decreases wall + wall_limit

  if wall == -wall_limit { return @slow_count_base(state) }
  @slow_count(state, wall - 1) + Int(@calendar.is_open_on(wall - 1) == (state is :open))
}

// Where the count starts. Any number would give the same differences, so it's the code's own.
spec fn Roster.slow_count_base(self, state: State) -> Int {
  opaque

  if state is :open { @open_before(-wall_limit) } else { -wall_limit - @open_before(-wall_limit) }
}
