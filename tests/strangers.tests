// A stranger is a cell that was made by a graph with another time or another number.

import expiry { Derived, Graph, Input, Reader, Update }
import ./panics { panic_of }

const midnight: Moment = Moment.from_seconds(1_799_971_200)  // The start of 15 January 2027.
const refusal = "the cell is from another graph"

fn is_late(edit now: Reader, deadline: Input<Moment>) -> Bool { now.has_reached(now.get(deadline)) }

// A graph with one deadline, and the Update of its refresh at 11:00.
type Bill { graph: Graph, due: Input<Moment>, late: Derived<Bool>, update: Update }

fn Bill.new(take empty: Graph, deadline: Moment) -> Bill {
  var graph = empty
  due = graph.input(deadline)
  late = graph.derive(is_late(_, due))
  update = graph.refresh(midnight + 11h)
  Bill { graph, due, late, update }
}

fn rent_and_tax() -> (Bill, Bill) {
  rent = Bill.new(Graph.new(midnight + 9h), midnight + 10h)
  (rent, Bill.new(Graph.new(midnight + 9h + 1s), midnight + 17h))
}

// Each call that refuses a stranger.
type Call = get_input | get_value | expiry | watch | set | unwatch | remove_input | remove_value

fn Call.make(self, edit graph: Graph, due: Input<Moment>, late: Derived<Bool>) {
  match self {
    :get_input => _ = graph.get(due)
    :get_value => _ = graph.get(late)
    :expiry => _ = graph.expiry(late)
    :watch => graph.watch(late)
    :set => graph.set(due, midnight + 9h)
    :unwatch => graph.unwatch(late)
    :remove_input => graph.remove(due)
    :remove_value => graph.remove(late)
  }
}

test "the tax's graph refuses the rent's cells, even once they've been removed" {
  (call, is_removed) = (each(Call.all), each(false, true))
  report = panic_of(() => {
    var (rent, tax) = rent_and_tax()
    if is_removed {
      rent.graph.remove(rent.late)
      rent.graph.remove(rent.due)
    }

    call.make(edit tax.graph, rent.due, rent.late)
  })

  expect report == refusal
}

test "each graph reads its own cells, and removing one twice does nothing more" {
  var (rent, tax) = rent_and_tax()
  expect rent.graph.get(rent.late) and not tax.graph.get(tax.late)

  for _ in 0..2 { rent.graph.remove(rent.late) }
  expect not rent.graph.has(rent.late) and rent.graph.has(rent.due) and tax.graph.has(tax.late)
}

test "a stranger isn't in the graph, equal to its cell or changed by its refresh" {
  (rent, tax) = rent_and_tax()
  expect not tax.graph.has(rent.due)
  expect rent.due != tax.due
  expect tax.update.has_changed(tax.late) and not tax.update.has_changed(rent.late)
}

fn count_true(edit now: Reader, flags: Input<List<Derived<Bool>>>) -> Int {
  now.get(flags).count(flag => now.get(flag))
}

test "a graph's own cell can be kept in a list while the clock moves" {
  var (_, tax) = rent_and_tax()
  count = tax.graph.derive(count_true(_, tax.graph.input<List<Derived<Bool>>>([tax.late])))
  tax.graph.refresh(midnight + 17h)
  expect tax.graph.get(count) == 1
  expect tax.graph.refresh(midnight + 8h).wake == midnight + 17h and tax.graph.get(count) == 0
}

test "a stranger can be kept in a list, but a computation can't read it" {
  refreshes = each(false, true)
  report = panic_of(() => {
    var (rent, tax) = rent_and_tax()
    flags = tax.graph.input<List<Derived<Bool>>>([tax.late])
    _ = tax.graph.derive(count_true(_, flags))
    tax.graph.refresh(midnight + 8h)
    tax.graph.set(flags, [tax.late, rent.late])
    if refreshes { tax.graph.refresh(midnight + 8h) }
  })

  expect report == if refreshes { refusal } else { "no panic" }
}
