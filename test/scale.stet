// Runs large graphs, checks their answers and prints how long they took. A refresh that looked at
// every value would make this take hours.

import expiry { Derived, Graph, Input, Reader }

const start: Moment = Moment.epoch()
const count = 100_000

fn check(is_right: Bool) {
  if not is_right { panic("a large graph gave a wrong answer") }
}

fn timed(title: Str, work: fn()) {
  began = Clock.monotonic()
  work()
  Console.print("{title}: {(Clock.monotonic() - began).ms()} ms")
}

// allow(may-not-terminate): Each value here reads only older ones.
fn age(edit now: Reader, posted: Moment, noun: Input<Text>) -> Text {
  "{now.since(posted, 1m)} {now.get(noun)} ago"
}

// Each label turns over at its own moment, so a minute has one wakeup for each.
fn run_labels() {
  var graph = Graph.new(start), labels = List<Derived<Text>>()
  noun = graph.input("minutes")
  timed("make and compute {count} labels", () => {
    for i in 0..count { labels.push(graph.derive(age(_, start - i * 1us, noun))) }
    check(graph.refresh(start).changed.size == count)
  })

  timed("wake for each in turn", () => {
    var update = graph.refresh(start)
    for label in reverse labels {
      update = graph.refresh(update.wake else panic("a label always changes again"))
      check(update.changed.size == 1 and update.has_changed(label))
    }
  })

  timed("move the clock back", () => check(graph.refresh(start).changed.size == count))
  timed("edit an input that they all read", () => {
    graph.set(noun, "min")
    check(graph.refresh(start).changed.size == count and graph.get(labels[0]) == "0 min ago")
  })

  timed("remove them", () => {
    for label in labels { graph.remove(label) }
    check(graph.refresh(start).wake is none)
  })
}

// The same labels have no wakeups of their own, until they're watched.
fn run_quiet_labels() {
  var graph = Graph.new(start), labels = List<Derived<Text>>()
  noun = graph.input("minutes")
  timed("make and compute {count} quiet labels", () => {
    for i in 0..count { labels.push(graph.helper(age(_, start - i * 1us, noun))) }
    for label in labels { graph.make_quiet(label) }
    update = graph.refresh(start)
    check(update.changed.size == count and update.wake is none)
  })

  timed("refresh as each expires", () => {
    for i, label in reverse labels {
      update = graph.refresh(start + 1m - i * 1us)
      check(update.changed.size == 1 and update.has_changed(label) and update.wake is none)
    }
  })

  timed("move the clock back", () => check(graph.refresh(start).changed.size == count))
  timed("watch them, and make them quiet again", () => {
    for label in labels { graph.watch(label) }
    watched = graph.refresh(start)
    check(watched.changed.is_empty() and watched.wake == start + 1m - (count - 1) * 1us)

    for label in labels { graph.make_quiet(label) }
    quiet = graph.refresh(start)
    check(quiet.changed.is_empty() and quiet.wake is none)
  })
}

fn seconds(edit now: Reader) -> Int { now.since(start, 1s) }
fn plus_one(edit now: Reader, before: Derived<Int>) -> Int { now.get(before) + 1 }

fn run_chain(length: Int, is_watched: Bool) {
  timed("a chain of {length} {if is_watched { "watched values" } else { "helpers" }}", () => {
    var graph = Graph.new(start), last = graph.helper(seconds)
    for _ in 0..length {
      last = graph.helper(plus_one(_, last))
      if is_watched { graph.watch(last) }
    }

    graph.watch(last)
    check(graph.refresh(start).wake == start + 1s and graph.get(last) == length)
    check(graph.refresh(start + 1s).has_changed(last) and graph.get(last) == length + 1)
  })
}

fn total(edit now: Reader, parts: Input<List<Derived<Int>>>) -> Int {
  now.get(parts).sum(part => now.get(part))
}

fn run_total() {
  timed("a total of {count} values, twice", () => {
    var graph = Graph.new(start), parts = List<Derived<Int>>()
    for _ in 0..count { parts.push(graph.helper(seconds)) }
    sum = graph.derive(total(_, graph.input(parts)))
    check(graph.refresh(start).wake == start + 1s and graph.get(sum) == 0)
    check(graph.refresh(start + 1s).has_changed(sum) and graph.get(sum) == count)
  })
}

fn row_label(edit now: Reader, row: Input<Text>) -> Text { now.get(row).upper_ascii() }

fn run_table() {
  var graph = Graph.new(start)
  rows = List.filled_by(count, i => graph.input<Text>("row {i}"))
  labels = rows.map(row => graph.derive(row_label(_, row)))
  check(graph.refresh(start).changed.size == count)
  timed("edit and refresh each of {count} rows in turn", () => {
    for i, row in rows {
      graph.set(row, "edited")
      check(graph.refresh(start).changed.keys() == [labels[i].id])
    }
  })
}

fn main() {
  run_labels()
  run_quiet_labels()
  run_chain(count, is_watched: true)
  run_chain(count, is_watched: false)
  run_total()
  run_table()
}
