// Runs generated graphs beside a model that keeps nothing and computes every value afresh. Times
// are a few microseconds from 1970, so the model can find the wake time by trying each one in turn.
// That year began at midnight between a Wednesday and a Thursday, when the local readings turn too.

import expiry { Derived, Graph, Hours, Input, Reader, Rounding, Window }
import random
import time { TimeOfDay }
import zone { Zone }

const input_count = 3
const value_count = 7

// Every anchor is within this of zero, and so is the clock.
const reach = 12

// No unit or period is longer, so a reading that's the same up to `horizon` never changes.
const longest_period = 9
const horizon = reach + longest_period + 1

const hour = 3_600_000_000
const day = 24 * hour
const week = 7 * day

// Returns the times from `time` on at which a reading may be the first to change. The local ones do
// beyond the horizon, as Thursday's first hour ends, as Friday begins and on the next Wednesday.
fn times_from(time: Int) -> List<Int> {
  List.filled_by(horizon + 1 - time, i => time + i) + [hour, day, week - hour]
}

type Term =
  | number(Int)
  | input(Int)
  | value(Int)
  | has_reached(Int)  // Its moment is in that input.
  | is_after(Int)
  | since(Int, Int, Rounding)
  | until(Int, Int, Rounding)
  | is_in(Int, Int, Int)
  | is_first_hour  // Of a Thursday.
  | is_last_hour   // Of a Wednesday.
  | weekday
  | sum(Term, Term)
  | if_odd(Term, Term, Term)

// Makes a term that reads only the values before `position`.
fn random_term(edit rng: random.Rng, position: Int, depth: Int) -> Term {
  anchor = rng.below(2 * reach + 1) - reach
  period = 1 + rng.below(longest_period)
  rounding = Rounding.all[rng.below(3)]
  match rng.below(if depth == 0 { 12 } else { 22 }) {
    0 => :number(anchor)
    1 => :has_reached(rng.below(input_count))
    2 => :is_after(anchor)
    3 => :since(anchor, period, rounding)
    4 => :until(anchor, period, rounding)
    5 => :is_in(anchor, rng.below(period + 2), period)
    6..=8 if position > 0 => :value(rng.below(position))
    6..=10 => :input(rng.below(input_count))
    11 => [Term.is_first_hour, :is_last_hour, :weekday][rng.below(3)]
    12..=13 =>
      :sum(random_term(edit rng, position, depth - 1), random_term(edit rng, position, depth - 1))
    else => :if_odd(
      random_term(edit rng, position, depth - 1),
      random_term(edit rng, position, depth - 1),
      random_term(edit rng, position, depth - 1),
    )
  }
}

// The real thing.

data Cells { inputs: List<Input<Int>>, values: List<Derived<Int>> }

fn at(micros: Int) -> Moment { Moment.epoch() + micros * 1us }

fn on_the_hour(hours: Int) -> TimeOfDay { TimeOfDay.of(hours, 0, 0) else panic("it's in range") }

fn compute(edit now: Reader, term: Term, cells: Cells) -> Int {
  match term {
    :number(n) => n
    :input(i) => now.get(cells.inputs[i])
    :value(i) => now.get(cells.values[i])
    :has_reached(i) => Int(now.has_reached(at(now.get(cells.inputs[i]))))
    :is_after(anchor) => Int(now.is_after(at(anchor)))
    :since(anchor, unit, rounding) => now.since(at(anchor), unit * 1us, rounding)
    :until(anchor, unit, rounding) => now.until(at(anchor), unit * 1us, rounding)
    :is_in(anchor, length, period) => {
      Int(now.is_in(Window { start: at(anchor), length: length * 1us, period: period * 1us }))
    }
    :is_first_hour => {
      hours = Hours { days: [:thursday], opens: on_the_hour(0), closes: on_the_hour(1) }
      Int(now.is_open([hours], Zone.new_utc()))
    }
    :is_last_hour => {
      hours = Hours { days: [:wednesday], opens: on_the_hour(23), closes: on_the_hour(0) }
      Int(now.is_open([hours], Zone.new_utc()))
    }
    :weekday => now.today(Zone.new_utc()).weekday()
    :sum(a, b) => compute(edit now, a, cells) + compute(edit now, b, cells)
    :if_odd(test, a, b) => {
      if compute(edit now, test, cells) % 2 != 0 {
        compute(edit now, a, cells)
      } else {
        compute(edit now, b, cells)
      }
    }
  }
}

// The model.

data Model { inputs: List<Int>, terms: List<Term> }

fn rounded(length: Int, unit: Int, rounding: Rounding) -> Int {
  units = F64(length) / F64(unit)
  whole = match rounding {
    :down => units.floor()
    :up => units.ceil()
    :nearest => (units + 0.5).floor()
  }

  whole.to_int() else panic("it's small")
}

// Evaluates a term, and adds each answer that it gets from the clock to `answers`.
fn Model.evaluate(self, term: Term, time: Int, edit answers: List<Int>) -> Int {
  answer = match term {
    :number(n) => return n
    :input(i) => return @inputs[i]
    :value(i) => return @evaluate(@terms[i], time, edit answers)
    :sum(a, b) => return @evaluate(a, time, edit answers) + @evaluate(b, time, edit answers)
    :if_odd(test, a, b) => {
      is_odd = @evaluate(test, time, edit answers) % 2 != 0
      return if is_odd {
        @evaluate(a, time, edit answers)
      } else {
        @evaluate(b, time, edit answers)
      }
    }
    :has_reached(i) => Int(time >= @inputs[i])
    :is_after(anchor) => Int(time > anchor)
    :since(anchor, unit, rounding) => rounded(time - anchor, unit, rounding)
    :until(anchor, unit, rounding) => rounded(anchor - time, unit, rounding)
    :is_in(anchor, length, period) => Int((time - anchor).floor_mod(period) < length)
    :is_first_hour => Int(time.floor_mod(week) < hour)
    :is_last_hour => Int(time.floor_mod(week) >= week - hour)
    :weekday => (time.floor_div(day) + 3).floor_mod(7) + 1
  }

  answers.push(answer)
  answer
}

fn Model.value(self, position: Int, time: Int) -> Int {
  var answers = List<Int>()
  @evaluate(@terms[position], time, edit answers)
}

// Returns the first later time at which the clock answers differently in a branch that's taken.
fn Model.expiry(self, position: Int, time: Int) -> Moment? {
  var answers = List<Int>()
  _ = @evaluate(@terms[position], time, edit answers)
  for later in times_from(time + 1) {
    var later_answers = List<Int>()
    _ = @evaluate(@terms[position], later, edit later_answers)
    if later_answers != answers { return at(later) }
  }

  none
}

// The two together.

type Pair {
  graph: Graph,
  cells: Cells,
  model: Model,
  time: Int = 0,

  // Each watched value, with what a program that follows the updates would be showing for it.
  shown: Map<Int, Int?>,

  // The values that some edit since the last refresh has made differ from what's shown.
  disturbed: Set<Int> = Set(),
}

fn Pair.new(edit rng: random.Rng) -> Pair {
  var graph = Graph.new(at(0)), shown = Map<Int, Int?>()
  var model = Model { inputs: List.filled(input_count, 0), terms: [] }
  var cells = Cells { inputs: model.inputs.map(value => graph.input(value)), values: [] }
  for position in 0..value_count {
    term = random_term(edit rng, position, rng.below(3))
    is_watched = rng.below(3) == 0
    if is_watched { shown[position] = none }
    formula = compute(_, term, cells)
    cells.values.push(if is_watched { graph.derive(formula) } else { graph.helper(formula) })
    model.terms.push(term)
  }

  Pair { graph, cells, model, shown }
}

fn Pair.refresh(edit self, time: Int) {
  update = @graph.refresh(at(time))
  @time = time
  for position, cell in @cells.values {
    fresh = @model.value(position, time)
    if not @shown.has(position) {
      expect not update.has_changed(cell)
      continue
    }

    // A change that was undone may be reported too, since the value may have been read in between.
    has_changed = @shown[position] != fresh
    if has_changed or not @disturbed.has(position) {
      expect update.has_changed(cell) == has_changed
    }

    @shown[position] = fresh
    for later in times_from(time) {
      if update.wake is some(wake) and at(later) >= wake { break }
      expect @model.value(position, later) == fresh
    }
  }

  expect update.wake == @shown.keys().filter_map(position => @model.expiry(position, time)).min()
  @disturbed.clear()
}

fn Pair.take_step(edit self, edit rng: random.Rng) {
  number = rng.below(2 * reach + 1) - reach
  position = rng.below(value_count)
  cell = @cells.values[position]
  match rng.below(12) {
    0..=1 => @refresh(number)
    2..=3 => @refresh((@time + rng.below(3) - 1).clamp(-reach, reach))
    4..=5 => {
      input = rng.below(input_count)
      @graph.set(@cells.inputs[input], number)
      @model.inputs[input] = number
      for watched, shown in @shown {
        if shown != @model.value(watched, @time) { @disturbed.add(watched) }
      }
    }
    6..=7 => expect @graph.get(cell) == @model.value(position, @time)
    8 => expect @graph.expiry(cell) == @model.expiry(position, @time)
    9 => {
      @graph.watch(cell)
      if not @shown.has(position) { @shown[position] = none }
    }
    else => {
      @graph.unwatch(cell)
      _ = @shown.swap_remove(position)
    }
  }
}

test "a graph agrees with computing everything afresh" (seed: u64) {
  set_time_limit(120s)
  var rng = random.new(seed)
  for _ in 0..10 {
    var pair = Pair.new(edit rng)
    for _ in 0..150 { pair.take_step(edit rng) }
  }
}
