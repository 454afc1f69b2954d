// Cells from other graphs. A stranger is a cell that was made by a graph with another time or
// another number. A twin is a graph with the same of both, whose cells aren't told apart.

import bytes { Anywhere, Bytes }
import expiry { Cell, Derived, Graph, Input, Reader, Update }
import json
import ./computations { count_true, is_overdue, minutes_left }
import ./panics { panic_of }

const midnight: Moment = Moment.from_seconds(1_799_971_200)  // The start of 15 January 2027.
const refusal = "the cell is from another graph"

// A graph with one deadline, and the Update of its refresh at 11:00.
type Bill { graph: Graph, due: Input<Moment>, late: Derived<Bool>, update: Update }

fn Bill.new(take empty: Graph, deadline: Moment) -> Bill {
  var graph = empty
  due = graph.input(deadline)
  late = graph.derive(is_overdue(_, due))
  update = graph.refresh(midnight + 11h)
  Bill { graph, due, late, update }
}

fn rent_and_tax() -> (Bill, Bill) {
  rent = Bill.new(Graph.new(midnight + 9h), midnight + 10h)
  (rent, Bill.new(Graph.new(midnight + 9h + 1s), midnight + 17h))
}

// Each call that refuses a stranger.
type Call =
  | get_input
  | get_value
  | read_input
  | read_value
  | expiry
  | watch
  | make_quiet
  | set
  | unwatch
  | remove_input
  | remove_value

fn echo<T: Bytes<Anywhere> + Owned, Kind>(edit now: Reader, cell: Cell<T, Kind>) -> T {
  now.get(cell)
}

fn Call.make(self, edit graph: Graph, due: Input<Moment>, late: Derived<Bool>) {
  match self {
    :get_input => _ = graph.get(due)
    :get_value => _ = graph.get(late)
    :read_input => _ = graph.get(graph.helper(echo(_, due)))
    :read_value => _ = graph.get(graph.helper(echo(_, late)))
    :expiry => _ = graph.expiry(late)
    :watch => graph.watch(late)
    :make_quiet => graph.make_quiet(late)
    :set => graph.set(due, midnight + 9h)
    :unwatch => graph.unwatch(late)
    :remove_input => graph.remove(due)
    :remove_value => graph.remove(late)
  }
}

test "the tax's graph refuses the rent's cells, even once they've been removed" {
  (call, is_removed) = (each(Call.all), each(false, true))
  report = panic_of(() => {
    var (rent, tax) = rent_and_tax()
    if is_removed {
      rent.graph.remove(rent.late)
      rent.graph.remove(rent.due)
    }

    call.make(edit tax.graph, rent.due, rent.late)
  })

  expect report == refusal
}

test "each graph reads its own cells, and removing one twice does nothing more" {
  var (rent, tax) = rent_and_tax()
  expect rent.graph.get(rent.late) and not tax.graph.get(tax.late)

  for _ in 0..2 { rent.graph.remove(rent.late) }
  expect not rent.graph.has(rent.late) and rent.graph.has(rent.due) and tax.graph.has(tax.late)
}

test "a stranger isn't in the graph, equal to its cell or changed by its refresh" {
  (rent, tax) = rent_and_tax()
  expect not tax.graph.has(rent.due)
  expect rent.due != tax.due
  expect tax.update.has_changed(tax.late) and not tax.update.has_changed(rent.late)
}

test "an id is still a plain count, and a program can still write the Update that it expects" {
  (rent, tax) = rent_and_tax()
  written = Update { changed: Set.of([tax.late.id]), wake: midnight + 17h }
  expect tax.update == written and written.has_changed(tax.late)
  expect tax.update != Update { ..written, wake: none }
  expect Int(rent.late.id) == 1 and Int(tax.late.id) == 1
}

test "a graph doesn't take a cell that it has removed for a stranger" {
  report = panic_of(() => {
    var (rent, _) = rent_and_tax()
    rent.graph.remove(rent.late)
    _ = rent.graph.get(rent.late)
  })

  expect report == "the cell was removed"
}

test "a graph's own cell can be kept in a list while the clock moves" {
  var (_, tax) = rent_and_tax()
  count = tax.graph.derive(count_true(_, tax.graph.input<List<Derived<Bool>>>([tax.late])))
  tax.graph.refresh(midnight + 17h)
  expect tax.graph.get(count) == 1
  expect tax.graph.refresh(midnight + 8h).wake == midnight + 17h and tax.graph.get(count) == 0
}

test "a stranger can be kept in a list, but a computation can't read it" {
  refreshes = each(false, true)
  report = panic_of(() => {
    var (rent, tax) = rent_and_tax()
    flags = tax.graph.input<List<Derived<Bool>>>([tax.late])
    _ = tax.graph.derive(count_true(_, flags))
    tax.graph.refresh(midnight + 8h)
    tax.graph.set(flags, [tax.late, rent.late])
    if refreshes { tax.graph.refresh(midnight + 8h) }
  })

  expect report == if refreshes { refusal } else { "no panic" }
}

test "a number, or a microsecond, tells two graphs apart" {
  (first, later, second) = each<(Int?, Duration, Int)>((none, 0us, 1), (some(7), 1us, 7))
  report = panic_of(() => {
    time = midnight + 9h
    empty = if first is some(number) { Graph.new(time, number) } else { Graph.new(time) }
    rent = Bill.new(empty, midnight + 10h)
    var tax = Bill.new(Graph.new(time + later, second), midnight + 17h)
    if not tax.graph.has(rent.due) { _ = tax.graph.get(rent.due) }
  })

  expect report == refusal
}

// Where a cell has been since it was made.
type Place = hand | own_graph | other_graph | json

data Kept is Bytes, json.Json { due: Input<Moment>, late: Set<Derived<Bool>>, update: Update }

// Two graphs, and the cells and the Update of the first.
type Mixup { own: Bill, other: Bill, due: Input<Moment>, late: Derived<Bool>, update: Update }

// Both graphs end up at the time `now`, whenever they were made.
fn Mixup.new(first: (Moment, Int), second: (Moment, Int), now: Moment, place: Place) -> Mixup {
  var own = Bill.new(Graph.new(first.0, first.1), midnight + 10h)
  var other = Bill.new(Graph.new(second.0, second.1), midnight + 17h)
  cells = Kept { due: own.due, late: Set.of([own.late]), update: own.update }
  kept = match place {
    :hand => cells
    :own_graph => own.graph.get(own.graph.helper(echo(_, own.graph.input(cells))))
    :other_graph => other.graph.get(other.graph.helper(echo(_, other.graph.input(cells))))
    :json => json.try_decode<Kept>(json.encode(cells)) else panic("it reads back")
  }

  own.graph.refresh(now)
  other.graph.refresh(now)
  Mixup { own, other, due: kept.due, late: kept.late.key_at(0), update: kept.update }
}

test "a cell is refused by just the graphs that are told apart from its own" (
  first: (Moment, Int),
  unrelated: (Moment, Int),
  shares: (Bool, Bool),
  now: Moment,
  place: Place,
  call: Call,
) {
  second =
    (if shares.0 { first.0 } else { unrelated.0 }, if shares.1 { first.1 } else { unrelated.1 })
  is_same = first == second
  Mixup { own, other, due, late, update } = Mixup.new(first, second, now, place)
  expect due == own.due and own.graph.has(due) and update.has_changed(late)
  expect (due == other.due) == is_same and (late == other.late) == is_same
  expect other.graph.has(due) == is_same and other.graph.has(late) == is_same
  expect other.update.has_changed(late) == is_same and update.has_changed(other.late) == is_same

  for is_own in [true, false] {
    report = panic_of(() => {
      var mixup = Mixup.new(first, second, now, place)
      edit bill = if is_own { mixup.own } else { mixup.other }
      call.make(edit bill.graph, mixup.due, mixup.late)
    })

    expect report == if is_own or is_same { "no panic" } else { refusal }
  }
}

// Twins.

test "graphs with the same time and number can't be told apart" {
  rent = Bill.new(Graph.new(midnight + 9h), midnight + 10h)
  var tax = Bill.new(Graph.new(midnight + 9h, 0), midnight + 17h)
  expect tax.graph.has(rent.due) and tax.graph.get(rent.due) == midnight + 17h
}

test "such a graph still refuses a cell whose id it has never given out" {
  report = panic_of(() => {
    var (rent, empty) = (Bill.new(Graph.new(midnight), midnight), Graph.new(midnight))
    _ = empty.get(rent.due)
  })

  expect report == refusal
}

test "an input from another graph can't overwrite a derived value that has its id" {
  has_run = each(true, false)
  report = panic_of(() => {
    var graph = Graph.new(midnight), other = Graph.new(midnight)
    _ = graph.derive(minutes_left(_, midnight))
    if has_run { graph.refresh(midnight) }
    graph.set(other.input(0), 5)
  })

  expect report.contains("a derived value can't be set")
}

test "an edit is reported even for an input that was watched by another graph's cell" {
  var graph = Graph.new(midnight), other = Graph.new(midnight)
  number = graph.input(1)
  mixed_up = other.helper(minutes_left(_, midnight))
  graph.watch(mixed_up)
  graph.refresh(midnight)
  graph.set(number, 2)
  expect graph.refresh(midnight).has_changed(mixed_up) and graph.get(mixed_up) == 2
}

test "a twin's cell panics if the value that has its id doesn't decode as its type" {
  report = panic_of(() => {
    var graph = Graph.new(midnight), twin = Graph.new(midnight)
    _ = graph.input<Text>("rent")
    _ = graph.get(twin.input(true))
  })

  expect report == "the value doesn't read back as it was stored, or the cell is from another graph"
}
