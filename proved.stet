// Promises that take more than one call to state.

import bytes { Anywhere, Bytes }
import time { Date }
import zone { Zone }
import ./expiry {
  Calendar, Cell, Derived, Graph, Hours, Id, Input, Reader, Rounding, Shift, SpecialDate, Weekday,
  Window,
}
import ./local_time { is_in_years_0_to_9999, is_within_hours }
import ./reader { time_of, would_keep }
import ./working_time { work_fits_in }

// A cell that's kept as a value comes back as the same cell, of the same graph.
pub proof fn a_kept_cell_is_the_same<T, Kind>(cell: Cell<T, Kind>) {
  claim bytes.try_decode<Cell<T, Kind>>(bytes.encode(cell)) == cell
}

// So does each type that's used to ask about the time.
pub proof fn a_kept_argument_is_the_same(
  rounding: Forms<Rounding>,
  window: Forms<Window>,
  weekday: Forms<Weekday>,
  hours: Forms<Hours>,
  shift: Forms<Shift>,
  special_date: Forms<SpecialDate>,
  calendar: Forms<Calendar>,
) {
  claim reads_back(rounding) and reads_back(window) and reads_back(weekday) and reads_back(hours)
  claim reads_back(shift) and reads_back(special_date) and reads_back(calendar)
}

pub data Forms<T> { alone: T, list: List<T>, optional: T? }

spec fn reads_back<T: Bytes<Anywhere> + Owned + Equal>(forms: Forms<T>) -> Bool {
  bytes.try_decode<T>(bytes.encode(forms.alone)) == some(forms.alone)
    and bytes.try_decode<List<T>>(bytes.encode(forms.list)) == some(forms.list)
    and bytes.try_decode<T?>(bytes.encode(forms.optional)) == some(forms.optional)
}

// A program that had woken sooner than it was told to would have found nothing new, except in
// its quiet values.
pub fn nothing_is_missed_by_sleeping(
  edit graph: Graph,
  now: Moment,
  sooner: Moment,
) -> ProofOnly<Bool> {
  claim if graph.is_intact() { result }

  wake = graph.refresh(now).wake
  if sooner < now or (wake is some(moment) and sooner >= moment) { return proof_only(true) }

  spec asleep = graph
  update = graph.refresh(sooner)
  prove if graph.is_intact() {
    every id: Id {
      if graph.is_watched(id) {
        asleep.node(id) is some(was)
          and was.is_current(sooner)
          and graph.node(id) is some(node)
          and node.is_same_as(was)
      }
    }
  }

  prove if graph.is_intact() {
    every id in update.changed { graph.is_quiet(id) }
  }

  proof_only(
    (every id in update.changed { graph.is_quiet(id) }) and every id: Id {
      if graph.is_watched(id) { graph.node(id)?.value == asleep.node(id)?.value }
    }
  )
}

// A program that redraws only what it's told to never shows an old quiet value, whichever of the
// two times is the earlier.
pub fn no_quiet_change_is_missed(
  edit graph: Graph,
  first: Moment,
  next: Moment,
) -> ProofOnly<Bool> {
  claim if graph.is_intact() { result }

  graph.refresh(first)
  spec drawn = graph
  update = graph.refresh(next)
  proof_only(
    every id: Id {
      if drawn.is_quiet(id) {
        graph.node(id) is some(node)
          and node.is_current(next)
          and (update.changed.has(id) or node.value == drawn.node(id)?.value)
      }
    }
  )
}

// Whatever quiet values a program has, it's only woken when a watched value runs out. So one that
// watches nothing is never woken.
pub fn quiet_values_never_wake(edit graph: Graph, now: Moment) -> ProofOnly<Bool> {
  claim if graph.is_intact() { result }

  spec before = graph
  wake = graph.refresh(now).wake else return proof_only(true)
  proof_only(
    any id: Id {
      before.is_watched(id)
        and graph.node(id) is some(node)
        and node.is_current(wake - 1us)
        and not node.is_current(wake)
    }
  )
}

// Going from watched to quiet, or back, gives a program nothing to redraw, unlike coming from a
// helper.
pub fn switching_is_no_change(
  edit graph: Graph,
  value: Derived<Int>,
  to_quiet: Bool,
  now: Moment,
) -> ProofOnly<Bool> {
  claim if graph.is_intact() { result }

  graph.refresh(now)
  spec was_helper = not graph.is_watched(value.id) and not graph.is_quiet(value.id)
  if to_quiet { graph.make_quiet(value) } else { graph.watch(value) }
  update = graph.refresh(now)
  proof_only(every id: Id { update.changed.has(id) == (id == value.id and was_helper) })
}

// However its hours overlap and the clocks change, nobody is charged for more time than has passed.
pub proof fn no_time_is_worked_twice(calendar: Calendar, place: Zone, from: Moment, to: Moment) {
  require from <= to
  claim 0s <= calendar.working_time(place, from, to) <= to - from

  work_fits_in(from, to, calendar, place)
}

// Someone who works until a deadline has had all the time that they were given, and no more.
pub proof fn a_deadline_is_fair(calendar: Calendar, place: Zone, start: Moment, amount: Duration) {
  require amount >= 0s
  claim if calendar.deadline(place, start, amount) is some(due) {
    due >= start and calendar.working_time(place, start, due) == amount
  }
}

// Moving weekly hours into a calendar doesn't change when they're open.
pub proof fn weekly_hours_mean_the_same(calendar: Calendar, place: Zone, at: Moment) {
  require calendar.special_dates.is_empty()
  claim calendar.is_open_at(place, at) == is_within_hours(at, calendar.weekly, place)
}

// All that a computation can ask. test/methods.sh fails unless `ask` calls each of the Reader's
// public methods, so a new one needs a case here, and an Answer that holds all that it gives.
pub type Question =
  | get(Input<Int>)
  | has_reached(Moment)
  | is_before(Moment)
  | is_after(Moment)
  | since(Moment, Unit, Rounding)
  | until(Moment, Unit, Rounding)
  | is_in(Window)
  | is_open(List<Hours>, Zone)
  | today(Zone)
  | is_working(Calendar, Zone)
  | next_change(Calendar, Zone)
  | working_since(Calendar, Zone, Moment, Unit, Rounding)
  | working_until(Calendar, Zone, Moment, Unit, Rounding)

type Unit = Duration where it > 0s
type Answer = truth(Bool) | number(Int) | date(Date) | moment(Moment?)

fn ask(edit now: Reader, question: Question) -> Answer {
  match question {
    :get(cell) => :number(now.get(cell))
    :has_reached(moment) => :truth(now.has_reached(moment))
    :is_before(moment) => :truth(now.is_before(moment))
    :is_after(moment) => :truth(now.is_after(moment))
    :since(start, unit, rounding) => :number(now.since(start, unit, rounding))
    :until(end, unit, rounding) => :number(now.until(end, unit, rounding))
    :is_in(window) => :truth(now.is_in(window))
    :is_open(schedule, place) => :truth(now.is_open(schedule, place))
    :today(place) => :date(now.today(place))
    :is_working(calendar, place) => :truth(now.is_working(calendar, place))
    :next_change(calendar, place) => :moment(now.next_change(calendar, place))
    :working_since(calendar, place, start, unit, rounding) =>
      :number(now.working_since(calendar, place, start, unit, rounding))
    :working_until(calendar, place, end, unit, rounding) =>
      :number(now.working_until(calendar, place, end, unit, rounding))
  }
}

// For as long as a graph would keep an answer, asking again would give the same one.
pub fn no_answer_goes_stale(
  edit first: Reader,
  edit again: Reader,
  question: Question,
) -> ProofOnly<Bool> {
  claim result

  kept = ask(edit first, question)
  fresh = ask(edit again, question)

  // lib/zone says nothing of its dates beyond the years 0 to 9999.
  spec is_covered = question is not :today(_)
    or (is_in_years_0_to_9999(time_of(first)) and is_in_years_0_to_9999(time_of(again)))
  proof_only(kept == fresh or not would_keep(first, again) or not is_covered)
}
