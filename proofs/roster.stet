// Lemmas which show that a Roster's totals gain one for each microsecond that's open.

part of roster

proof fn week_adds_each_day(week: Week, date: DateNumber) {
  require -date_limit < date < date_limit
  claim week.total_before(date + 1)
    == week.total_before(date) + week.workday(date).open_until(day, week.workday(date - 1))
}

proof fn roster_adds_each_day(roster: Roster, date: DateNumber) {
  require -date_limit < date < date_limit
  claim roster.total_before(date + 1) == roster.total_before(date) + roster.days.open_on(date, day)

  week_adds_each_day(roster.days.week, date)
}

proof fn roster_adds_each_microsecond(roster: Roster, wall: Wall) {
  require wall < wall_limit
  claim roster.total_at(wall + 1) == roster.total_at(wall) + Int(roster.calendar.is_open_on(wall))

  date = wall.floor_div(day)
  roster_adds_each_day(roster, date)
  open_until_counts(roster.days.workday(date), wall.floor_mod(day), roster.days.workday(date - 1))
}

proof fn total_at_counts(roster: Roster, wall: Wall) {
  decreases wall + wall_limit
  claim roster.total(:open, wall) == roster.total_at(wall)
  claim roster.total(:closed, wall) == wall - roster.total_at(wall)

  if wall > -wall_limit {
    total_at_counts(roster, wall - 1)
    roster_adds_each_microsecond(roster, wall - 1)
  }
}

pub proof fn totals_never_fall(roster: Roster, state: State, from: Wall, to: Wall) {
  require from <= to
  decreases to - from
  claim roster.total(state, from) <= roster.total(state, to)

  if from < to { totals_never_fall(roster, state, from, to - 1) }
}
