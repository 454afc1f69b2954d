// Chains of values that each add one to the value before. test/hosts.sh also runs these as
// JavaScript and as Wasm, which have far less stack.

import expiry { Derived, Graph, Input, Reader, Update }
import ./computations { minutes_since }
import ./samples { noon }

fn plus_one(edit now: Reader, before: Derived<Int>) -> Int { now.get(before) + 1 }

// Returns a helper for the minutes since `start`, and then `length` more.
fn add_chain(edit graph: Graph, start: Input<Moment>, length: Int) -> List<Derived<Int>> {
  var chain: List<Derived<Int>> = [graph.helper(minutes_since(_, start))]
  for i in 0..length { chain.push(graph.helper(plus_one(_, chain[i]))) }
  chain
}

test "a chain of 400 helpers fits in the stack" {
  var graph = Graph.new(noon)
  start = graph.input(noon)
  last = add_chain(edit graph, start, 400)[400]
  graph.watch(last)
  expect graph.refresh(noon).wake == noon + 1m and graph.get(last) == 400
  expect graph.refresh(noon + 1m).changed.keys() == [last.id] and graph.get(last) == 401
}

fn after_chosen(edit now: Reader, chosen: Input<Derived<Int>?>) -> Int {
  now.get(now.get(chosen) else panic("it's set before a refresh")) + 1
}

test "a heading that was made first can read a chain of 400 watched values" {
  var graph = Graph.new(noon)
  start = graph.input(noon)
  chosen = graph.input<Derived<Int>?>(none)
  heading = graph.derive(after_chosen(_, chosen))
  chain = add_chain(edit graph, start, 400)
  for value in chain { graph.watch(value) }
  graph.set(chosen, chain[400])
  graph.refresh(noon)
  expect graph.get(heading) == 401

  changed = graph.refresh(noon + 1m).changed.keys()
  expect graph.get(heading) == 402
  expect changed[0] == heading.id and changed[1..] == chain.map(value => value.id)
}

// What the values before a chain's last one are.
type Links = watched | quiet | quiet_among_helpers

test "a chain of 10,000 that's made in order doesn't nest" {
  links = each(Links.all)
  var graph = Graph.new(noon)
  start = graph.input(noon)
  chain = add_chain(edit graph, start, 10_000)
  for i, value in chain {
    match links {
      :watched => graph.watch(value)
      :quiet => graph.make_quiet(value)
      :quiet_among_helpers => if i % 400 == 0 { graph.make_quiet(value) }
    }
  }

  last = chain[10_000]
  graph.watch(last)
  expect graph.refresh(noon).wake == noon + 1m and graph.get(last) == 10_000
  expect graph.refresh(noon + 1m).wake == noon + 2m and graph.get(last) == 10_001

  // Nor does it when the clock goes back, or after an edit, whether or not that changes it.
  expect graph.refresh(noon).wake == noon + 1m and graph.get(last) == 10_000
  graph.set(start, noon - 10s)
  expect graph.refresh(noon) == Update { changed: Set(), wake: noon + 50s }
  graph.set(start, noon - 5m)
  expect graph.refresh(noon).has_changed(last) and graph.get(last) == 10_005
  expect graph.expiry(last) == noon + 1m
}
