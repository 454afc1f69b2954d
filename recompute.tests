// These check how much is computed. A user's computation can't leave a mark, so the ones here count
// their runs by reaching past the Reader's public methods.

import ./expiry { Derived, Graph, Input }
import ./tests/samples { noon }

fn count_run(edit now: Reader, runs: Input<Int>) {
  _ = now.nodes.set(runs.id, bytes.encode(get_unrecorded(edit now, runs) + 1))
}

fn minutes_old(edit now: Reader, runs: Input<Int>, posted: Input<Moment>) -> Int {
  count_run(edit now, runs)
  now.since(now.get(posted), 1m)
}

fn is_old(edit now: Reader, runs: Input<Int>, minutes: Derived<Int>) -> Bool {
  count_run(edit now, runs)
  now.get(minutes) >= 10
}

fn both(edit now: Reader, runs: Input<Int>, a: Derived<Bool>, b: Derived<Bool>) -> Bool {
  count_run(edit now, runs)
  now.get(a) == now.get(b)
}

test "only what has expired is computed again" {
  var graph = Graph.new(noon)
  runs = graph.input(0)
  for seconds in 0..60 {
    _ = graph.derive(minutes_old(_, runs, graph.input(noon - seconds * 1s)))
  }

  graph.refresh(noon)
  expect graph.get(runs) == 60

  graph.refresh(noon + 999ms)
  expect graph.get(runs) == 60
  graph.refresh(noon + 1s)
  expect graph.get(runs) == 61
  graph.refresh(noon)
  expect graph.get(runs) == 62
}

test "a shared value is computed once, and a change stops where the answer is the same" {
  var graph = Graph.new(noon)
  (minute_runs, flag_runs, top_runs) = (graph.input(0), graph.input(0), graph.input(0))
  minutes = graph.helper(minutes_old(_, minute_runs, graph.input(noon)))
  left = graph.helper(is_old(_, flag_runs, minutes))
  right = graph.helper(is_old(_, flag_runs, minutes))
  _ = graph.derive(both(_, top_runs, left, right))
  for now in [noon, noon + 1m, noon + 5m] { graph.refresh(now) }
  expect (graph.get(minute_runs), graph.get(flag_runs), graph.get(top_runs)) == (3, 6, 1)
}

test "nothing is computed for an edit that changes nothing, or a helper that nobody reads" {
  var graph = Graph.new(noon)
  runs = graph.input(0)
  posted = graph.input(noon)
  _ = graph.derive(minutes_old(_, runs, posted))
  _ = graph.helper(minutes_old(_, runs, posted))
  graph.refresh(noon)
  graph.set(posted, noon)
  graph.refresh(noon)
  expect graph.get(runs) == 1
}

fn read_if_there(edit now: Reader, number: Input<Int>) -> Int? {
  if now.nodes.has(number.id) { now.get(number) } else { none }
}

// A user's computation would read the cell again and panic. That has to happen in the computation,
// so that the panic shows who read it.
test "a value is computed again when a cell that it read is removed" {
  var graph = Graph.new(noon)
  number = graph.input(7)
  echo = graph.derive(read_if_there(_, number))
  expect graph.refresh(noon).has_changed(echo) and graph.get(echo) == 7

  graph.remove(number)
  expect graph.refresh(noon).has_changed(echo) and graph.get(echo) is none
}
