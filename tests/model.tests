// Runs generated graphs beside a model that keeps nothing and computes every value afresh. Times
// are a few microseconds from 1970, so the model can find the wake time by trying each one in turn.
// That year began at midnight between a Wednesday and a Thursday, when the local readings turn too.

import expiry { Calendar, Derived, Graph, Hours, Input, Reader, Rounding, Window }
import random
import time { TimeOfDay }
import zone { Zone }
import ./samples

// A graph starts with these, and they then come and go.
const input_count = 3
const value_count = 7

// Every anchor is within this of zero, and so is the clock.
const reach = 12

// No unit or period is longer, so a reading that's the same up to `horizon` never changes.
const longest_period = 9
const horizon = reach + longest_period + 1

const hour = 3_600_000_000
const day = 24 * hour
const week = 7 * day

// Returns the times from `time` on at which a reading may be the first to change. The local ones do
// beyond the horizon, as Thursday's first hour ends, as Friday begins and on the next Wednesday,
// when working time starts to pass again.
fn times_from(time: Int) -> List<Int> {
  List.filled_by(horizon + 1 - time, i => time + i)
    + [hour, day]
    + List.filled_by(longest_period + 1, i => week - hour + i)
}

type Term =
  | number(Int)
  | input(Int)
  | value(Int)
  | has_reached(Int)  // Its moment is in that input.
  | is_after(Int)
  | since(Int, Int, Rounding)
  | until(Int, Int, Rounding)
  | is_in(Int, Int, Int)
  | is_first_hour  // Of a Thursday.
  | is_last_hour   // Of a Wednesday.
  | weekday
  | is_working(Int)  // These four make their calendar from that input.
  | next_change(Int)
  | working_since(Int, Int, Int, Rounding)
  | working_until(Int, Int, Int, Rounding)
  | sum(Term, Term)
  | if_odd(Term, Term, Term)
  | trap  // It panics, which shows if a branch is run when it isn't taken.

// Makes a term that reads only the inputs and values at these positions.
fn random_term(edit rng: random.Rng, inputs: [Int], values: [Int], depth: Int) -> Term {
  input = rng.choice(inputs) else panic("a removed input is replaced")
  anchor = rng.below(2 * reach + 1) - reach
  period = 1 + rng.below(longest_period)
  rounding = Rounding.all[rng.below(3)]
  match rng.below(if depth == 0 { 14 } else { 26 }) {
    0 => :number(anchor)
    1 => :has_reached(input)
    2 => :is_after(anchor)
    3 => :since(anchor, period, rounding)
    4 => :until(anchor, period, rounding)
    5 => :is_in(anchor, rng.below(period + 2), period)
    6..=8 if rng.choice(values) is some(value) => :value(value)
    6..=10 => :input(input)
    11 => [Term.is_first_hour, :is_last_hour, :weekday][rng.below(3)]
    12 => [Term.is_working(input), :next_change(input)][rng.below(2)]
    13 if rng.below(2) == 0 => :working_since(input, anchor, period, rounding)
    13 => :working_until(input, anchor, period, rounding)
    14..=16 => :sum(
      random_term(edit rng, inputs, values, depth - 1),
      random_term(edit rng, inputs, values, depth - 1),
    )
    else => :if_odd(
      random_term(edit rng, inputs, values, depth - 1),
      random_term(edit rng, inputs, values, depth - 1),
      if rng.below(4) == 0 { :trap } else { random_term(edit rng, inputs, values, depth - 1) },
    )
  }
}

// The real thing.

data Cells { inputs: List<Input<Int>>, values: List<Derived<Int>> }

fn moment_of(micros: Int) -> Moment { Moment.epoch() + micros * 1us }

fn on_the_hour(hours: Int) -> TimeOfDay { TimeOfDay.of(hours, 0, 0) else panic("it's in range") }

// It's open for Wednesday's last hour, and for the first hour of 1970 too if the number is odd.
fn calendar(number: Int) -> Calendar {
  Calendar {
    weekly: [samples.hours([:wednesday], "23:00-00:00")],
    special_dates: if number % 2 != 0 {
      [samples.special("1970-01-01", "00:00-01:00")]
    } else {
      []
    },
  }
}

fn compute(edit now: Reader, term: Term, cells: Cells) -> Int {
  match term {
    :number(n) => n
    :input(i) => now.get(cells.inputs[i])
    :value(i) => now.get(cells.values[i])
    :has_reached(i) => Int(now.has_reached(moment_of(now.get(cells.inputs[i]))))
    :is_after(anchor) => Int(now.is_after(moment_of(anchor)))
    :since(anchor, unit, rounding) => now.since(moment_of(anchor), unit * 1us, rounding)
    :until(anchor, unit, rounding) => now.until(moment_of(anchor), unit * 1us, rounding)
    :is_in(anchor, length, period) => {
      Int(now.is_in(Window {
        start: moment_of(anchor),
        length: length * 1us,
        period: period * 1us,
      }))
    }
    :is_first_hour => {
      hours = Hours { days: [:thursday], opens: on_the_hour(0), closes: on_the_hour(1) }
      Int(now.is_open([hours], Zone.new_utc()))
    }
    :is_last_hour => {
      hours = Hours { days: [:wednesday], opens: on_the_hour(23), closes: on_the_hour(0) }
      Int(now.is_open([hours], Zone.new_utc()))
    }
    :weekday => now.today(Zone.new_utc()).weekday()
    :is_working(i) => Int(now.is_working(calendar(now.get(cells.inputs[i])), Zone.new_utc()))
    :next_change(i) => {
      change = now.next_change(calendar(now.get(cells.inputs[i])), Zone.new_utc())
      (change else panic("it opens every week")).micros()
    }
    :working_since(i, anchor, unit, rounding) => {
      desk = calendar(now.get(cells.inputs[i]))
      now.working_since(desk, Zone.new_utc(), moment_of(anchor), unit * 1us, rounding)
    }
    :working_until(i, anchor, unit, rounding) => {
      desk = calendar(now.get(cells.inputs[i]))
      now.working_until(desk, Zone.new_utc(), moment_of(anchor), unit * 1us, rounding)
    }
    :sum(a, b) => compute(edit now, a, cells) + compute(edit now, b, cells)
    :if_odd(test, a, b) => {
      if compute(edit now, test, cells) % 2 != 0 {
        compute(edit now, a, cells)
      } else {
        compute(edit now, b, cells)
      }
    }
    :trap => panic("a branch that isn't taken was run")
  }
}

// The model.

// The cells that haven't been removed, by their positions in Cells.
data Model { inputs: Map<Int, Int> = Map(), terms: Map<Int, Term> = Map() }

fn rounded(length: Int, unit: Int, rounding: Rounding) -> Int {
  units = F64(length) / F64(unit)
  whole = match rounding {
    :down => units.floor()
    :up => units.ceil()
    :nearest => (units + 0.5).floor()
  }

  whole.to_int() else panic("it's small")
}

// Returns when the calendar that's made from an input closes, before it opens at `week - hour`.
fn Model.closing(self, input: Int) -> Int? {
  if (try @inputs.get(input)) % 2 != 0 { hour } else { 0 }
}

fn Model.worked(self, input: Int, from: Int, to: Int) -> Int? {
  closing = try @closing(input)
  min(to, closing) - min(from, closing) + max(to, week - hour) - max(from, week - hour)
}

// Evaluates a term, and adds each answer that it gets from the clock to `answers`. Returns none if
// it reaches a trap or a removed cell.
fn Model.evaluate(self, term: Term, time: Int, edit answers: List<Int>) -> Int? {
  answer = match term {
    :number(n) => return n
    :input(i) => return @inputs.get(i)
    :value(i) => return @evaluate(try @terms.get(i), time, edit answers)
    :sum(a, b) => {
      first = try @evaluate(a, time, edit answers)
      return first + try @evaluate(b, time, edit answers)
    }
    :if_odd(test, a, b) => {
      is_odd = (try @evaluate(test, time, edit answers)) % 2 != 0
      return if is_odd {
        @evaluate(a, time, edit answers)
      } else {
        @evaluate(b, time, edit answers)
      }
    }
    :trap => return none
    :has_reached(i) => Int(time >= try @inputs.get(i))
    :is_after(anchor) => Int(time > anchor)
    :since(anchor, unit, rounding) => rounded(time - anchor, unit, rounding)
    :until(anchor, unit, rounding) => rounded(anchor - time, unit, rounding)
    :is_in(anchor, length, period) => Int((time - anchor).floor_mod(period) < length)
    :is_first_hour => Int(time.floor_mod(week) < hour)
    :is_last_hour => Int(time.floor_mod(week) >= week - hour)
    :weekday => (time.floor_div(day) + 3).floor_mod(7) + 1
    :is_working(i) => Int(time < (try @closing(i)) or time >= week - hour)
    :next_change(i) => [try @closing(i), week - hour, week].first_where(change => change > time)
      else panic("it's within a week")
    :working_since(i, anchor, unit, rounding) =>
      rounded(try @worked(i, anchor, time), unit, rounding)
    :working_until(i, anchor, unit, rounding) =>
      rounded(try @worked(i, time, anchor), unit, rounding)
  }

  answers.push(answer)
  answer
}

fn Model.value(self, position: Int, time: Int) -> Int? {
  var answers = List<Int>()
  @evaluate(@terms[position], time, edit answers)
}

// Returns the first later time at which the clock answers differently in a branch that's taken.
fn Model.expiry(self, position: Int, time: Int) -> Moment? {
  var answers = List<Int>()
  _ = @evaluate(@terms[position], time, edit answers)
  for later in times_from(time + 1) {
    var later_answers = List<Int>()
    _ = @evaluate(@terms[position], later, edit later_answers)
    if later_answers != answers { return moment_of(later) }
  }

  none
}

// The two together. The graph is never asked for a value that the model says would panic, so any
// panic is the graph's fault.

type Pair {
  graph: Graph,
  cells: Cells = Cells { inputs: [], values: [] },
  model: Model = Model {},
  time: Int = 0,

  // Each watched or quiet value, with what a program that follows the updates would be showing.
  shown: Map<Int, Int?> = Map(),
  watched: Set<Int> = Set(),

  // The values that some edit since the last refresh has made differ from what's shown.
  disturbed: Set<Int> = Set(),
}

fn Pair.new(edit rng: random.Rng) -> Pair {
  var pair = Pair { graph: Graph.new(moment_of(0)) }
  for _ in 0..input_count { pair.add_input(0) }
  for _ in 0..value_count { pair.add_value(edit rng) }
  pair
}

fn Pair.add_input(edit self, number: Int) {
  @model.inputs[@cells.inputs.size] = number
  @cells.inputs.push(@graph.input(number))
}

fn Pair.add_value(edit self, edit rng: random.Rng) {
  position = @cells.values.size
  term = random_term(edit rng, @model.inputs.keys(), @model.terms.keys(), rng.below(3))
  is_watched = rng.below(3) == 0
  if is_watched { @show(position, is_watched) }
  formula = compute(_, term, @cells)
  @cells.values.push(if is_watched { @graph.derive(formula) } else { @graph.helper(formula) })
  @model.terms[position] = term
}

// Removes a cell that others may still read, and adds one in its place unless it was gone already.
fn Pair.remove_any(edit self, edit rng: random.Rng) {
  if rng.below(6) == 0 {
    position = rng.below(@cells.inputs.size)
    @graph.remove(@cells.inputs[position])
    _ = @model.inputs.swap_remove(position)
    if @model.inputs.size < input_count { @add_input(0) }
  } else {
    position = rng.below(@cells.values.size)
    @graph.remove(@cells.values[position])
    _ = @model.terms.swap_remove(position)
    @hide(position)
    if @model.terms.size < value_count { @add_value(edit rng) }
  }

  for position, cell in @cells.inputs { expect @graph.has(cell) == @model.inputs.has(position) }
  for position, cell in @cells.values { expect @graph.has(cell) == @model.terms.has(position) }
}

fn Pair.set(edit self, position: Int, number: Int) {
  @graph.set(@cells.inputs[position], number)
  @model.inputs[position] = number
  for other, shown in @shown {
    if shown != @model.value(other, @time) { @disturbed.add(other) }
  }
}

fn Pair.show(edit self, position: Int, is_watched: Bool) {
  if not @shown.has(position) { @shown[position] = none }
  if is_watched { @watched.add(position) } else { _ = @watched.swap_remove(position) }
}

fn Pair.hide(edit self, position: Int) {
  _ = @shown.swap_remove(position)
  _ = @watched.swap_remove(position)
}

fn Pair.unwatch(edit self, position: Int) {
  @graph.unwatch(@cells.values[position])
  @hide(position)
}

fn Pair.refresh(edit self, time: Int) {
  for position in @shown.keys() {
    if @model.value(position, time) is none { @unwatch(position) }
  }

  update = @graph.refresh(moment_of(time))
  @time = time
  expect update.changed.keys().is_sorted()
  for position, cell in @cells.values {
    if not @shown.has(position) {
      expect not update.has_changed(cell)
      continue
    }

    // A change that was undone may be reported too, since the value may have been read in between.
    fresh = @model.value(position, time)
    has_changed = @shown[position] != fresh
    if has_changed or not @disturbed.has(position) {
      expect update.has_changed(cell) == has_changed
    }

    @shown[position] = fresh
    if not @watched.has(position) { continue }
    for later in times_from(time) {
      if update.wake is some(wake) and moment_of(later) >= wake { break }
      expect @model.value(position, later) == fresh
    }
  }

  expect update.wake == @watched.keys().filter_map(position => @model.expiry(position, time)).min()
  @disturbed.clear()
}

fn Pair.take_step(edit self, edit rng: random.Rng, makes_quiet: Bool) {
  number = rng.below(2 * reach + 1) - reach
  input = @model.inputs.key_at(rng.below(@model.inputs.size))
  position = @model.terms.key_at(rng.below(@model.terms.size))
  cell = @cells.values[position]
  fresh = @model.value(position, @time)
  match rng.below(if makes_quiet { 31 } else { 26 }) {
    0..=3 => @refresh(number)
    4..=7 => @refresh((@time + rng.below(3) - 1).clamp(-reach, reach))
    8..=11 => @set(input, number)
    12..=15 => if fresh is not none { expect @graph.get(cell) == fresh }
    16..=17 => if fresh is not none { expect @graph.expiry(cell) == @model.expiry(position, @time) }
    18..=21 => {
      @graph.watch(cell)
      @show(position, is_watched: true)
    }
    22..=24 => @unwatch(position)
    25 => @remove_any(edit rng)
    else => {
      @graph.make_quiet(cell)
      @show(position, is_watched: false)
    }
  }
}

fn compare_graphs(seed: u64, makes_quiet: Bool) {
  var rng = random.new(seed)
  for _ in 0..10 {
    var pair = Pair.new(edit rng)
    for _ in 0..150 { pair.take_step(edit rng, makes_quiet) }
  }
}

test "a graph agrees with computing everything afresh" (seed: u64) {
  set_time_limit(120s)
  compare_graphs(seed, makes_quiet: false)
}

test "a graph with quiet values agrees with computing everything afresh" (seed: u64) {
  set_time_limit(120s)
  compare_graphs(seed, makes_quiet: true)
}
