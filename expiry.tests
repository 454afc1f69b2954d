const noon: Moment = Moment.epoch() + 12h

fn is_overdue(edit now: Reader, deadline: Input<Moment>) -> Bool {
  now.has_reached(now.get(deadline))
}

fn status(edit now: Reader, is_done: Input<Bool>, overdue: Derived<Bool>) -> Text {
  if now.get(is_done) { "done" } else if now.get(overdue) { "overdue" } else { "open" }
}

test "a value follows the clock in both directions" {
  var graph = Graph.new(noon)
  deadline = graph.input(noon + 1h)
  overdue = graph.derive(is_overdue(_, deadline))
  expect not graph.get(overdue) and graph.expiry(overdue) == noon + 1h

  graph.refresh(noon + 1h)
  expect graph.get(overdue) and graph.expiry(overdue) is none

  graph.refresh(noon + 1h - 1us)
  expect not graph.get(overdue) and graph.expiry(overdue) == noon + 1h
}

test "a value expires with the values that it read, and only with those" {
  var graph = Graph.new(noon)
  deadline = graph.input(noon + 1h)
  is_done = graph.input(false)
  overdue = graph.derive(is_overdue(_, deadline))
  label = graph.derive(status(_, is_done, overdue))
  expect graph.get(label) == "open" and graph.expiry(label) == noon + 1h

  // The answer stays the same here, but its limit moves.
  graph.set(deadline, noon + 5m)
  expect graph.get(label) == "open" and graph.expiry(label) == noon + 5m

  graph.set(is_done, true)
  expect graph.get(label) == "done" and graph.expiry(label) is none
}

fn offer(edit now: Reader, early: Input<Int>, late: Input<Int>) -> Int {
  if now.is_before(noon) { now.get(early) } else { now.get(late) }
}

fn doubled(edit now: Reader, number: Derived<Int>) -> Int { 2 * now.get(number) }

test "an edit isn't missed while the clock is away from a value's span" {
  var graph = Graph.new(noon - 1h)
  early = graph.input(10)
  late = graph.input(20)
  price = graph.derive(offer(_, early, late))
  pair = graph.derive(doubled(_, price))
  expect graph.get(pair) == 20

  graph.refresh(noon)
  expect graph.get(price) == 20
  graph.set(early, 11)
  graph.refresh(noon - 1h)
  expect graph.get(pair) == 22
}

fn share(edit now: Reader, people: Input<Int>) -> Int { 60 / now.get(people) }

fn share_if_any(edit now: Reader, people: Input<Int>, each_gets: Derived<Int>) -> Int? {
  if now.get(people) == 0 { none } else { now.get(each_gets) }
}

test "a branch that's no longer taken isn't run" {
  var graph = Graph.new(noon)
  people = graph.input(3)
  each_gets = graph.derive(share(_, people))
  guarded = graph.derive(share_if_any(_, people, each_gets))
  expect graph.get(guarded) == 20

  graph.set(people, 0)
  expect graph.get(guarded) is none
}

fn listed(edit now: Reader, names: Input<Set<Text>>) -> Text { now.get(names).keys().join(" ") }

test "an edit counts even if == can't see it" {
  var graph = Graph.new(noon)
  names = graph.input(Set<Text>.of(["ann", "bo"]))
  line = graph.derive(listed(_, names))
  expect graph.get(line) == "ann bo"

  graph.set(names, Set<Text>.of(["bo", "ann"]))
  expect graph.get(line) == "bo ann"
}
