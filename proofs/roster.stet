// Lemmas which show that a Roster's totals gain one for each microsecond that's open.

part of roster

proof fn week_adds_each_day(week: Week, date: DateNumber) {
  require -date_limit < date < date_limit
  claim week.open_before_date(date + 1)
    == week.open_before_date(date)
      + week.workday(date).open_until(day_micros, week.workday(date - 1))
}

proof fn roster_adds_each_day(roster: Roster, date: DateNumber) {
  require -date_limit < date < date_limit
  claim roster.open_before_date(date + 1)
    == roster.open_before_date(date) + roster.days.open_on(date, day_micros)

  week_adds_each_day(roster.days.week, date)
}

proof fn roster_adds_each_microsecond(roster: Roster, wall: Wall) {
  require wall < wall_limit
  claim roster.open_before(wall + 1)
    == roster.open_before(wall) + Int(roster.calendar.is_open_on(wall))

  date = wall.floor_div(day_micros)
  roster_adds_each_day(roster, date)
  open_until_counts(
    roster.days.workday(date),
    wall.floor_mod(day_micros),
    roster.days.workday(date - 1),
  )
}

proof fn open_before_matches_slow_count(roster: Roster, wall: Wall) {
  decreases wall + wall_limit
  claim roster.slow_count(:open, wall) == roster.open_before(wall)
  claim roster.slow_count(:closed, wall) == wall - roster.open_before(wall)

  if wall > -wall_limit {
    open_before_matches_slow_count(roster, wall - 1)
    roster_adds_each_microsecond(roster, wall - 1)
  }
}

pub proof fn slow_count_never_falls(roster: Roster, state: State, from: Wall, to: Wall) {
  require from <= to
  decreases to - from
  claim roster.slow_count(state, from) <= roster.slow_count(state, to)

  if from < to { slow_count_never_falls(roster, state, from, to - 1) }
}
