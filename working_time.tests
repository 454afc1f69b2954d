// Compares generated calendars with a model that looks at lib/zone's wall clock every half hour,
// for some weeks around a change of the clocks. Hours and offsets here are whole half hours, so
// that tells the model about every microsecond.

import random
import time { Date, TimeOfDay }
import ./expiry { Calendar, Hours, Shift, SpecialDate, Weekday }
import ./tests/samples { named, odd_zones, utc }

const slot = 30m
const slots_in_day = 48

// Special dates and the moments that are asked about are within this many days of the change.
const reach = 4

// The model sees a usual week beyond those on each side.
const horizon = reach + 10

// Most are in the small hours, where they meet each other and the clock changes.
fn random_time(edit rng: random.Rng) -> TimeOfDay {
  slots = rng.below([1, 8, 8, slots_in_day][rng.below(4)])
  TimeOfDay.from_ms_since_midnight(slots * slot.ms())
}

fn random_shift(edit rng: random.Rng) -> Shift {
  Shift { opens: random_time(edit rng), closes: random_time(edit rng) }
}

fn random_calendar(edit rng: random.Rng, around: Date) -> Calendar {
  var calendar = Calendar { weekly: [] }
  for _ in 0..rng.below(4) {
    Shift { opens, closes } = random_shift(edit rng)
    count = [0, 1, 3, 30][rng.below(4)]
    days = List.filled_by(count, _ => Weekday.all[rng.below(7)])
    calendar.weekly.push(Hours { days, opens, closes })
  }

  for _ in 0..rng.below(7) {
    date = around.plus_days(rng.below(2 * reach + 1) - reach) else panic("it's in range")
    count = rng.below(4)
    calendar.special_dates.push(SpecialDate {
      date,
      shifts: List.filled_by(count, _ => random_shift(edit rng)),
    })
  }

  calendar
}

fn shifts_on(date: Date, calendar: Calendar) -> List<Shift> {
  if calendar.special_dates.last_where(entry => entry.date == date) is some(entry) {
    return entry.shifts
  }

  calendar.weekly
    .filter(hours => hours.days.has(Weekday.all[date.weekday() - 1]))
    .map(hours => Shift { opens: hours.opens, closes: hours.closes })
}

fn is_open_by_wall_clock(moment: Moment, calendar: Calendar, place: Zone) -> Bool {
  wall = place.to_local(moment)
  yesterday = wall.date.plus_days(-1) else panic("it's in range")
  shifts_on(wall.date, calendar).any(
    Shift { opens, closes } => opens <= wall.time and (wall.time < closes or closes <= opens)
  )
    or shifts_on(yesterday, calendar)
      .any(Shift { opens, closes } => closes <= opens and wall.time < closes)
}

type Model { calendar: Calendar, place: Zone, change: Moment, first: Moment, slots: List<Bool> }

fn Model.new(edit rng: random.Rng, place: Zone) -> Model {
  var change = utc("2011-01-01T00:00")
  for _ in 0..=rng.below(4) {
    change = place.next_change(change) else panic("there are more")
  }

  calendar = random_calendar(edit rng, time.date(change))
  first = change - horizon * 24h
  slots = List.filled_by(
    2 * horizon * slots_in_day,
    i => is_open_by_wall_clock(first + i * slot, calendar, place),
  )
  Model { calendar, place, change, first, slots }
}

// Most are on the edge of a slot, or a microsecond from it.
fn Model.random_moment(self, edit rng: random.Rng) -> Moment {
  range = [4, reach * slots_in_day][rng.below(2)]
  @change + (rng.below(2 * range + 1) - range) * slot + random_nudge(edit rng)
}

fn random_nudge(edit rng: random.Rng) -> Duration {
  [0, 0, 1, -1, rng.below(slot.micros())][rng.below(5)] * 1us
}

fn Model.working_time(self, from: Moment, to: Moment) -> Duration {
  var total = 0s
  for i, is_open in @slots {
    start = @first + i * slot
    if is_open {
      total += (to - start).clamp(0s, slot) - (from - start).clamp(0s, slot)
    }
  }

  total
}

fn Model.last(self) -> Moment { @first + @slots.size * slot }

// Returns none if it isn't within the horizon.
fn Model.deadline(self, from: Moment, amount: Duration) -> Moment? {
  if amount == 0s { return from }
  var left = amount
  for i, is_open in @slots {
    start = max(@first + i * slot, from)
    room = @first + (i + 1) * slot - start
    if not is_open or room <= 0s { continue }
    if left <= room { return start + left }
    left -= room
  }

  none
}

fn Model.is_open(self, now: Moment) -> Bool { @slots[(now - @first) / slot] }

// Returns the times around `now` at which it's just as open or closed. What lasts for the usual
// week before the horizon lasts for ever.
fn Model.stretch(self, now: Moment) -> Span {
  here = (now - @first) / slot
  before = @slots[..here].find_last_where(is_open => is_open != @slots[here])
  after = @slots[here..].find_where(is_open => is_open != @slots[here])
  Span {
    first: before.map(i => @first + (i + 1) * slot) else earliest,
    last: after.map(i => @first + (here + i) * slot - 1us) else latest,
  }
}

// Checks that a reading has the count that `count_at` gives, for exactly as long as that gives it.
fn Model.check_count(self, now: Moment, reading: Reading<Int>, count_at: fn(Moment) -> Int) {
  Span { first, last } = reading.span
  expect reading.span.has(now) and count_at(now) == reading.answer
  expect count_at(first) == reading.answer and count_at(last) == reading.answer
  if first > @first { expect count_at(first - 1us) != reading.answer }
  if last < @last() { expect count_at(last + 1us) != reading.answer }
}

fn rounded(length: Duration, unit: Duration, rounding: Rounding) -> Int {
  match rounding {
    :down => length.micros().floor_div(unit.micros())
    :up => length.micros().ceil_div(unit.micros())
    :nearest => (2 * length.micros() + unit.micros()).floor_div(2 * unit.micros())
  }
}

// Makes a model in each zone, and checks it at several moments.
fn try_models(seed: u64, check: fn(Model, Moment, edit random.Rng)) {
  var rng = random.new(seed)
  for name in odd_zones {
    model = Model.new(edit rng, named(name))
    for _ in 0..8 { check(model, model.random_moment(edit rng), edit rng) }
  }
}

test "working time agrees with the model" (seed: u64) {
  set_time_limit(120s)
  try_models(seed, (model, from, edit rng) => {
    to = model.random_moment(edit rng)
    expect model.calendar.working_time(model.place, from, to) == model.working_time(from, to)
  })
}

test "deadlines agree with the model" (seed: u64) {
  set_time_limit(120s)
  try_models(seed, (model, start, edit rng) => {
    amount = (rng.below([3, 100][rng.below(2)]) * slot + random_nudge(edit rng)).abs()
    deadline = model.calendar.deadline(model.place, start, amount)
    if model.deadline(start, amount) is some(expected) {
      expect deadline == expected
    } else if model.calendar.weekly.all(hours => hours.days.is_empty()) {
      expect deadline is none
    } else {
      expect deadline is some(distant) and distant > model.last()
    }
  })
}

test "whether it's open and its next change agree with the model, and so do their spans" (
  seed: u64,
) {
  set_time_limit(120s)
  try_models(seed, (model, now, edit _rng) => {
    roster = Roster.new(model.calendar)
    open = is_open(now, roster, model.place)
    change = next_change(now, roster, model.place)
    expect open.answer == model.is_open(now) and open.span == model.stretch(now)
    expect change.answer == model.stretch(now).expiry() and change.span == model.stretch(now)
  })
}

test "timers agree with the model, and so do their spans" (seed: u64) {
  set_time_limit(120s)
  try_models(seed, (model, now, edit rng) => {
    roster = Roster.new(model.calendar)
    anchor = model.random_moment(edit rng)
    unit = [1us, 7us, 1m, 30m, 45m, 8h][rng.below(6)]
    rounding = Rounding.all[rng.below(3)]
    spent = since(now, anchor, unit, rounding, roster, model.place)
    model.check_count(now, spent, at => rounded(model.working_time(anchor, at), unit, rounding))
    left = until(now, anchor, unit, rounding, roster, model.place)
    model.check_count(now, left, at => rounded(model.working_time(at, anchor), unit, rounding))
  })
}
