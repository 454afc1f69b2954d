// Runs large graphs, checks their answers and prints how long they took. A refresh that looked at
// every value would make this take hours.

import expiry { Derived, Graph, Input, Reader }
import /tests/checks { check }

const start: Moment = Moment.epoch()
const count = 100_000

fn timed(title: Str, work: fn()) {
  began = Clock.monotonic()
  work()
  Console.print("{title}: {(Clock.monotonic() - began).ms()} ms")
}

// allow(may-not-terminate): Each value here reads only older ones.
fn age(edit now: Reader, posted: Moment, noun: Input<Text>) -> Text {
  "{now.since(posted, 1m)} {now.get(noun)} ago"
}

type Kind = watched | quiet

// Returns the wake time of a graph whose labels are all of this kind.
fn Kind.wake(self, next_turn: Moment) -> Moment? {
  if self is :watched { next_turn } else { none }
}

fn Kind.apply(self, edit graph: Graph, label: Derived<Text>) {
  if self is :watched { graph.watch(label) } else { graph.make_quiet(label) }
}

// Each label turns over at its own moment, the last one first. So a minute has one wakeup for each
// if they're watched, and none if they're quiet.
fn run_labels(kind: Kind) {
  var graph = Graph.new(start), labels = List<Derived<Text>>()
  noun = graph.input("minutes")
  first_turn = start + 1m - (count - 1) * 1us
  timed("make and compute {count} {kind} labels", () => {
    for i in 0..count { labels.push(graph.helper(age(_, start - i * 1us, noun))) }
    for label in labels { kind.apply(edit graph, label) }
    update = graph.refresh(start)
    check(update.changed.size == count and update.wake == kind.wake(first_turn))
  })

  timed("refresh as each expires", () => {
    var update = graph.refresh(start)
    for i, label in reverse labels {
      turn = start + 1m - i * 1us
      check(update.wake == kind.wake(turn))
      update = graph.refresh(turn)
      check(update.changed.size == 1 and update.has_changed(label))
    }

    check(update.wake == kind.wake(first_turn + 1m))
  })

  timed("move the clock back", () => check(graph.refresh(start).changed.size == count))
  timed("switch them to the other kind, and back", () => {
    for next in [if kind is :watched { Kind.quiet } else { :watched }, kind] {
      for label in labels { next.apply(edit graph, label) }
      update = graph.refresh(start)
      check(update.changed.is_empty() and update.wake == next.wake(first_turn))
    }
  })

  timed("edit an input that they all read", () => {
    graph.set(noun, "min")
    check(graph.refresh(start).changed.size == count and graph.get(labels[0]) == "0 min ago")
  })

  timed("remove them", () => {
    for label in labels { graph.remove(label) }
    check(graph.refresh(start).wake is none)
  })
}

fn seconds(edit now: Reader) -> Int { now.since(start, 1s) }
fn plus_one(edit now: Reader, before: Derived<Int>) -> Int { now.get(before) + 1 }

fn run_chain(length: Int, is_watched: Bool) {
  timed("a chain of {length} {if is_watched { "watched values" } else { "helpers" }}", () => {
    var graph = Graph.new(start), last = graph.helper(seconds)
    for _ in 0..length {
      last = graph.helper(plus_one(_, last))
      if is_watched { graph.watch(last) }
    }

    graph.watch(last)
    check(graph.refresh(start).wake == start + 1s and graph.get(last) == length)
    check(graph.refresh(start + 1s).has_changed(last) and graph.get(last) == length + 1)
  })
}

fn total(edit now: Reader, parts: Input<List<Derived<Int>>>) -> Int {
  now.get(parts).sum(part => now.get(part))
}

fn run_total() {
  timed("a total of {count} values, twice", () => {
    var graph = Graph.new(start), parts = List<Derived<Int>>()
    for _ in 0..count { parts.push(graph.helper(seconds)) }
    sum = graph.derive(total(_, graph.input(parts)))
    check(graph.refresh(start).wake == start + 1s and graph.get(sum) == 0)
    check(graph.refresh(start + 1s).has_changed(sum) and graph.get(sum) == count)
  })
}

fn row_label(edit now: Reader, row: Input<Text>) -> Text { now.get(row).upper_ascii() }

fn run_table() {
  var graph = Graph.new(start)
  rows = List.filled_by(count, i => graph.input<Text>("row {i}"))
  labels = rows.map(row => graph.derive(row_label(_, row)))
  check(graph.refresh(start).changed.size == count)
  timed("edit and refresh each of {count} rows in turn", () => {
    for i, row in rows {
      graph.set(row, "edited")
      check(graph.refresh(start).changed.keys() == [labels[i].id])
    }
  })
}

fn main() {
  for kind in Kind.all { run_labels(kind) }
  run_chain(count, is_watched: true)
  run_chain(count, is_watched: false)
  run_total()
  run_table()
}
