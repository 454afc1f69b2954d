// Asks about large calendars across the years 0 to 9999, and runs many timers. Each has to take
// under a second, even in a build that isn't optimized.

import expiry { Calendar, Graph, Hours, Input, Reader, Shift, SpecialDate, Weekday, weekdays }
import time { Date, TimeOfDay }
import tzdata
import zone { Zone }
import /tests/checks { check }

const first_moment: Moment = Moment.from_ms(time.min_millis)
const last_moment: Moment = Moment.from_ms(time.max_millis)
const today: Moment = Moment.from_seconds(1_800_007_200)  // Friday 15 January 2027, at 10:00 UTC.
const year = 365 * 24h

// Returns the best of three tries, since other scripts are running beside this one.
fn time_of(work: fn()) -> Duration {
  var best = 1h
  for _ in 0..3 {
    began = Clock.monotonic()
    work()
    best = min(best, Clock.monotonic() - began)
    if best < 1s { return best }
  }

  panic("it took {best}, which is over a second")
}

fn clock(hour: Int, minute: Int = 0) -> TimeOfDay {
  TimeOfDay.of(hour, minute, 0) else panic("it's in range")
}

type Kind =
  | office
  | always_open
  | one_minute_a_week
  | only_special_dates
  | only_skipped_hours
  | never_open

// The special dates are spread evenly from `first` to `last`, newest first.
fn calendar_of(kind: Kind, count: Int, first: Moment, last: Moment) -> Calendar {
  weekly: List<Hours> = match kind {
    :office => [Hours { days: weekdays, opens: clock(9), closes: clock(17) }]
    :always_open => [Hours { days: copy Weekday.all[..], opens: clock(0), closes: clock(0) }]
    :one_minute_a_week => [Hours { days: [:sunday], opens: clock(2), closes: clock(2, 1) }]
    :only_special_dates | :only_skipped_hours | :never_open => []
  }

  special_dates = List.filled_by(count, i => {
    date = time.date(last - (last - first) / count * i)
    match kind {
      :office | :one_minute_a_week | :only_special_dates => {
        SpecialDate { date, shifts: [Shift { opens: clock(22), closes: clock(6) }] }
      }
      :always_open => SpecialDate { date, shifts: [Shift { opens: clock(0), closes: clock(0) }] }
      :only_skipped_hours => {
        SpecialDate {
          date: last_sunday_in_march(date.year),
          shifts: [Shift { opens: clock(2), closes: clock(3) }],
        }
      }
      :never_open => SpecialDate { date, shifts: [] }
    }
  })

  Calendar { weekly, special_dates }
}

fn last_sunday_in_march(number: Int) -> Date {
  end = Date.of(number, 3, 31) else panic("it's in range")
  end.with_day(31 - end.weekday() % 7)
}

type Question = is_working | next_change | since | until | deadline | working_time

// The units and the amount are long, so that each search has to go a long way.
fn ask(edit now: Reader, question: Question, calendar: Calendar, place: Zone) -> Int? {
  match question {
    :is_working => Int(now.is_working(calendar, place))
    :next_change => now.next_change(calendar, place)?.micros()
    :since => now.working_since(calendar, place, first_moment, 20_000 * year, :nearest)
    :until => now.working_until(calendar, place, last_moment, 20_000 * year, :nearest)
    :deadline => calendar.deadline(place, first_moment, 20_000 * year)?.micros()
    :working_time => calendar.working_time(place, last_moment, first_moment).micros()
  }
}

fn run_questions(kind: Kind, place: Zone) {
  calendar = calendar_of(kind, 1000, first_moment, last_moment)
  var slowest = 0s
  for question in Question.all {
    for now in [first_moment, today, last_moment] {
      var graph = Graph.new(now)
      slowest = max(slowest, time_of(() => {
        _ = graph.get(graph.helper(ask(_, question, calendar, place)))
      }))
    }
  }

  total = calendar.working_time(place, first_moment, last_moment)
  due = calendar.deadline(place, first_moment, total) else panic("that much does pass")
  check(due <= last_moment and calendar.working_time(place, first_moment, due) == total)
  check((total == 0s) == (kind is :only_skipped_hours | :never_open))
  Console.print("the slowest question, {kind.name}: {slowest.ms()} ms")
}

// allow(may-not-terminate): It reads only an input.
fn minutes_spent(
  edit now: Reader,
  desk: Input<Calendar>,
  place: Frozen<Zone>,
  start: Moment,
) -> Int {
  now.working_since(now.get(desk), place, start, 1m)
}

fn run_timers(kind: Kind, place: Frozen<Zone>) {
  calendar = calendar_of(kind, 100, today - year, today - 48h)
  taken = time_of(() => {
    var graph = Graph.new(today)
    desk = graph.input(calendar)
    timers =
      List.filled_by(1000, i => graph.derive(minutes_spent(_, desk, place, today - year - i * 1m)))
    check(graph.refresh(today).changed.size == 1000)
    check(graph.get(timers[0]) == calendar.working_time(place, today - year, today) / 1m)
  })

  Console.print("1000 timers, {kind.name}: {taken.ms()} ms")
}

fn main() {
  // Unlike Berlin's, these clocks change in every one of the years.
  restless = zone.parse_posix("CET-1CEST,M3.5.0,M10.5.0/3") else panic("it's a valid rule")
  berlin = Frozen.of(tzdata.load("Europe/Berlin") else panic("it's in the time zone database"))
  for kind in Kind.all {
    run_questions(kind, restless)
    run_timers(kind, berlin)
  }
}
