// The Graph's calls: reading, editing, refreshing and removing. Larger subjects, such as quiet
// values and cells from other graphs, have files of their own in tests/.

import time { TimeOfDay }
import zone { Zone }
import ./tests/computations { count_true, is_overdue, minutes_left, minutes_since }
import ./tests/panics { panic_of }
import ./tests/samples { friday, noon, utc }

fn status(edit now: Reader, is_done: Input<Bool>, overdue: Derived<Bool>) -> Text {
  if now.get(is_done) { "done" } else if now.get(overdue) { "overdue" } else { "open" }
}

test "a value follows the clock in both directions" {
  var graph = Graph.new(noon)
  deadline = graph.input(noon + 1h)
  overdue = graph.derive(is_overdue(_, deadline))
  expect not graph.get(overdue) and graph.expiry(overdue) == noon + 1h

  graph.refresh(noon + 1h)
  expect graph.get(overdue) and graph.expiry(overdue) is none

  graph.refresh(noon + 1h - 1us)
  expect not graph.get(overdue) and graph.expiry(overdue) == noon + 1h
}

test "a value expires with the values that it read, and only with those" {
  var graph = Graph.new(noon)
  deadline = graph.input(noon + 1h)
  is_done = graph.input(false)
  overdue = graph.derive(is_overdue(_, deadline))
  label = graph.derive(status(_, is_done, overdue))
  expect graph.get(label) == "open" and graph.expiry(label) == noon + 1h

  // The answer stays the same here, but its limit moves.
  graph.set(deadline, noon + 5m)
  expect graph.get(label) == "open" and graph.expiry(label) == noon + 5m

  graph.set(is_done, true)
  expect graph.get(label) == "done" and graph.expiry(label) is none
}

fn offer(edit now: Reader, early: Input<Int>, late: Input<Int>) -> Int {
  if now.is_before(noon) { now.get(early) } else { now.get(late) }
}

fn doubled(edit now: Reader, number: Derived<Int>) -> Int { 2 * now.get(number) }

test "an edit isn't missed while the clock is away from a value's span" {
  var graph = Graph.new(noon - 1h)
  early = graph.input(10)
  late = graph.input(20)
  price = graph.derive(offer(_, early, late))
  pair = graph.derive(doubled(_, price))

  // If it's watched, each refresh updates it. If it isn't, it keeps its first span throughout.
  if each(true, false) { graph.unwatch(pair) }
  expect graph.get(pair) == 20

  graph.refresh(noon)
  expect graph.get(price) == 20
  graph.set(early, 11)
  graph.refresh(noon - 1h)
  expect graph.get(pair) == 22
}

fn share(edit now: Reader, people: Input<Int>) -> Int { 60 / now.get(people) }

fn share_if_any(edit now: Reader, people: Input<Int>, each_gets: Derived<Int>) -> Int? {
  if now.get(people) == 0 { none } else { now.get(each_gets) }
}

test "a branch that's no longer taken isn't run" {
  var graph = Graph.new(noon)
  people = graph.input(3)
  each_gets = graph.derive(share(_, people))
  guarded = graph.derive(share_if_any(_, people, each_gets))
  expect graph.get(guarded) == 20

  graph.set(people, 0)
  expect graph.get(guarded) is none
}

fn pace(edit now: Reader, deadline: Moment) -> Int { 60 / now.until(deadline, 1m) }

fn pace_if_early(edit now: Reader, deadline: Moment, per_minute: Derived<Int>) -> Int? {
  if now.is_before(deadline) { now.get(per_minute) } else { none }
}

test "a branch that the clock has turned away from isn't run" {
  var graph = Graph.new(noon)
  guarded = graph.derive(pace_if_early(_, noon + 3m, graph.helper(pace(_, noon + 3m))))
  expect graph.refresh(noon).wake == noon + 1m and graph.get(guarded) == 20

  // The helper would divide by zero now.
  expect graph.refresh(noon + 3m).wake is none and graph.get(guarded) is none
  expect graph.refresh(noon + 1m).wake == noon + 2m and graph.get(guarded) == 30
}

fn listed(edit now: Reader, names: Input<Set<Text>>) -> Text { now.get(names).keys().join(" ") }

test "an edit counts even if == can't see it" {
  var graph = Graph.new(noon)
  names = graph.input(Set<Text>.of(["ann", "bo"]))
  line = graph.derive(listed(_, names))
  expect graph.get(line) == "ann bo"

  graph.set(names, Set<Text>.of(["bo", "ann"]))
  expect graph.get(line) == "bo ann"
}

fn listed_keys(edit now: Reader, scores: Input<Map<Text, Int>>) -> Text {
  now.get(scores).keys().join(" ")
}

test "reordering a Map is an edit, and setting it again in that order isn't" {
  now = friday("12:00")
  var graph = Graph.new(now)
  scores = graph.input(Map<Text, Int>.of_pairs([("ann", 1), ("bo", 2)]))
  label = graph.derive(listed_keys(_, scores))
  graph.refresh(now)
  expect graph.get(label) == "ann bo"

  reordered = Map<Text, Int>.of_pairs([("bo", 2), ("ann", 1)])
  graph.set(scores, reordered)
  expect graph.refresh(now).changed.keys() == [label.id] and graph.get(label) == "bo ann"

  graph.set(scores, reordered)
  expect graph.refresh(now).changed.is_empty()
}

test "a refresh reports what changed, and the next moment to wake" {
  var graph = Graph.new(noon)
  expect graph.refresh(noon).wake is none

  late = graph.derive(is_overdue(_, graph.input(noon + 2h)))
  soon = graph.derive(is_overdue(_, graph.input(noon + 1h)))
  first = graph.refresh(noon)
  expect first.changed.keys() == [late.id, soon.id] and first.wake == noon + 1h

  early = graph.refresh(noon + 1h - 1us)
  expect early.changed.is_empty() and early.wake == noon + 1h

  on_time = graph.refresh(noon + 1h)
  expect on_time.has_changed(soon) and not on_time.has_changed(late) and on_time.wake == noon + 2h
  expect graph.refresh(noon + 9h).wake is none

  back = graph.refresh(noon)
  expect back.changed.keys() == [late.id, soon.id] and back.wake == noon + 1h
}

test "a helper wakes the program only while its branch is taken" {
  var graph = Graph.new(noon)
  is_done = graph.input(false)
  overdue = graph.helper(is_overdue(_, graph.input(noon + 1h)))
  _ = graph.derive(status(_, is_done, overdue))
  expect graph.refresh(noon).wake == noon + 1h

  graph.set(is_done, true)
  expect not graph.get(overdue)
  expect graph.refresh(noon).wake is none

  graph.set(is_done, false)
  expect graph.refresh(noon).wake == noon + 1h
}

test "a value that isn't watched causes no wakeup, and is still right when it's read" {
  var graph = Graph.new(noon)
  overdue = graph.derive(is_overdue(_, graph.input(noon + 1h)))
  graph.refresh(noon)
  graph.unwatch(overdue)
  expect graph.refresh(noon).wake is none
  expect graph.refresh(noon + 1h).changed.is_empty() and graph.get(overdue)

  graph.watch(overdue)
  expect graph.refresh(noon + 1h).has_changed(overdue)
}

test "a change is reported even if the value was read first" {
  var graph = Graph.new(noon)
  deadline = graph.input(noon + 1h)
  overdue = graph.derive(is_overdue(_, deadline))
  graph.refresh(noon)
  graph.set(deadline, noon)
  expect graph.get(overdue)
  expect graph.refresh(noon) == Update { changed: Set.of([overdue.id]), wake: none }
}

test "an edit that leaves a value as it was moves the wake time, and reports no change" {
  var graph = Graph.new(noon)
  deadline = graph.input(noon + 1h)
  _ = graph.derive(is_overdue(_, deadline))
  graph.refresh(noon)
  graph.set(deadline, noon + 3h)
  expect graph.refresh(noon) == Update { changed: Set(), wake: noon + 3h }
}

fn age(edit now: Reader, posted: Moment) -> Text {
  if now.is_before(posted + 1h) { "{now.since(posted, 1m)}m" } else { "{now.since(posted, 1h)}h" }
}

test "a label wakes each minute while it shows minutes, and then each hour" {
  var graph = Graph.new(noon)
  label = graph.derive(age(_, noon))
  expect graph.refresh(noon + 5m + 30s).wake == noon + 6m and graph.get(label) == "5m"
  expect graph.refresh(noon + 59m).wake == noon + 1h and graph.get(label) == "59m"
  expect graph.refresh(noon + 1h).wake == noon + 2h and graph.get(label) == "1h"
  expect graph.refresh(noon + 1m).wake == noon + 2m and graph.get(label) == "1m"
}

test "a countdown wakes once for each number, and then no more" {
  var graph = Graph.new(noon), shown = List<Int>(), next = some(noon)
  countdown = graph.derive(minutes_left(_, noon + 150s))
  while next is some(now) {
    next = graph.refresh(now).wake
    shown.push(graph.get(countdown))
  }

  expect shown == [3, 2, 1, 0]
}

fn shows_cursor(edit now: Reader, has_focus: Input<Bool>) -> Bool {
  now.get(has_focus) and now.is_in(Window { start: noon, length: 600ms, period: 1s })
}

test "a cursor blinks only while it has the focus" {
  var graph = Graph.new(noon)
  has_focus = graph.input(true)
  cursor = graph.derive(shows_cursor(_, has_focus))
  expect graph.refresh(noon).wake == noon + 600ms and graph.get(cursor)
  expect graph.refresh(noon + 600ms).wake == noon + 1s and not graph.get(cursor)

  graph.set(has_focus, false)
  expect graph.refresh(noon + 700ms).wake is none
}

fn sign(edit now: Reader, schedule: Input<List<Hours>>, place: Zone) -> Text {
  if now.is_open(now.get(schedule), place) { "open" } else { "closed on {now.today(place)}" }
}

test "a shop's sign follows its own clock" {
  var graph = Graph.new(noon)
  hours = Hours {
    days: weekdays,
    opens: try TimeOfDay.of(9, 0, 0),
    closes: try TimeOfDay.of(17, 0, 0),
  }

  schedule = graph.input<List<Hours>>([hours])
  door = graph.derive(sign(_, schedule, try zone.parse_posix("EST5")))
  expect graph.refresh(noon).wake == noon + 2h and graph.get(door) == "closed on 1970-01-01"
  expect graph.refresh(noon + 2h).wake == noon + 10h and graph.get(door) == "open"
  expect graph.refresh(noon + 10h).wake == noon + 17h

  graph.set(schedule, [Hours { ..hours, closes: try TimeOfDay.of(20, 0, 0) }])
  expect graph.refresh(noon + 10h).wake == noon + 13h and graph.get(door) == "open"
}

fn is_open_in(edit now: Reader, hours: Hours, place: Zone) -> Bool { now.is_open([hours], place) }
fn date_in(edit now: Reader, place: Zone) -> Text { "{now.today(place)}" }

test "a shop shuts again when the clock goes back to before it opened" {
  var graph = Graph.new(noon)
  hours = Hours {
    days: weekdays,
    opens: try TimeOfDay.of(9, 0, 0),
    closes: try TimeOfDay.of(17, 0, 0),
  }

  door = graph.derive(is_open_in(_, hours, try zone.parse_posix("EST5")))
  expect graph.refresh(noon + 10h).wake == noon + 26h and not graph.get(door)
  expect graph.refresh(noon + 10h - 1us).wake == noon + 10h and graph.get(door)
  expect graph.refresh(noon + 2h).changed.is_empty()
  expect graph.refresh(noon + 2h - 1us).wake == noon + 2h and not graph.get(door)
}

test "the date goes back when the clock goes back over midnight" {
  var graph = Graph.new(noon)
  date = graph.derive(date_in(_, try zone.parse_posix("EST5")))
  expect graph.refresh(noon + 17h).wake == noon + 41h and graph.get(date) == "1970-01-02"
  expect graph.refresh(noon + 17h - 1us).wake == noon + 17h and graph.get(date) == "1970-01-01"
}

test "the date stops at the ends of the years 0 to 9999" {
  var graph = Graph.new(friday("12:00"))
  date = graph.derive(date_in(_, Zone.new_utc()))
  graph.refresh(utc("9999-12-31T12:00") + 48h)
  expect graph.get(date) == "9999-12-31"

  graph.refresh(utc("0000-01-01T12:00") - 48h)
  expect graph.get(date) == "0000-01-01"
}

fn is_down(edit now: Reader, maintenance: Input<Window>) -> Bool { now.is_in(now.get(maintenance)) }

test "a window can be edited" {
  var graph = Graph.new(noon)
  maintenance = graph.input(Window { start: noon + 1h, length: 10m, period: 24h })
  down = graph.derive(is_down(_, maintenance))
  expect graph.refresh(noon).wake == noon + 1h and not graph.get(down)

  graph.set(maintenance, Window { start: noon, length: 10m, period: 24h })
  expect graph.refresh(noon).wake == noon + 10m and graph.get(down)
}

test "values can come and go under a total, in either order" {
  var graph = Graph.new(noon)
  flags = graph.input<List<Derived<Bool>>>([])
  total = graph.derive(count_true(_, flags))
  soon = graph.derive(is_overdue(_, graph.input(noon + 1h)))
  past = graph.helper(is_overdue(_, graph.input(noon - 1h)))
  graph.set(flags, [soon, past])
  expect graph.refresh(noon).wake == noon + 1h and graph.get(total) == 1

  if each(true, false) { graph.remove(soon) }
  graph.set(flags, [past])
  graph.remove(soon)
  expect graph.refresh(noon) == Update { changed: Set(), wake: none }
  expect not graph.has(soon) and graph.has(past)
}

test "an input can still be edited after a value that read it is removed" {
  var graph = Graph.new(noon)
  deadline = graph.input(noon + 1h)
  gone = graph.derive(is_overdue(_, deadline))
  kept = graph.derive(is_overdue(_, deadline))
  graph.refresh(noon)
  graph.remove(gone)
  graph.set(deadline, noon)
  expect graph.refresh(noon) == Update { changed: Set.of([kept.id]), wake: none }
}

test "a value that's removed before its first refresh is never reported" {
  var graph = Graph.new(noon)
  graph.remove(graph.derive(is_overdue(_, graph.input(noon + 1h))))
  expect graph.refresh(noon) == Update { changed: Set(), wake: none }
}

test "unwatching a removed value does nothing more, and asking for its expiry panics" {
  now = friday("12:00")
  var graph = Graph.new(now)
  minutes = graph.derive(minutes_since(_, graph.input(now)))
  graph.remove(minutes)
  graph.unwatch(minutes)
  expect graph.refresh(now) == Update { changed: Set(), wake: none }

  report = panic_of(() => {
    var again = Graph.new(now)
    removed = again.derive(minutes_since(_, again.input(now)))
    again.remove(removed)
    again.unwatch(removed)
    again.refresh(now)
    _ = again.expiry(removed)
  })

  expect report == "the cell was removed"
}

test "a value that still reads a removed cell panics, and doesn't keep its old answer" {
  report = panic_of(() => {
    var graph = Graph.new(noon)
    deadline = graph.input(noon)
    _ = graph.derive(is_overdue(_, deadline))
    graph.refresh(noon)
    graph.remove(deadline)
    graph.refresh(noon)
  })

  expect report.contains("the cell was removed")
}

test "watching a removed value panics at once" {
  report = panic_of(() => {
    var graph = Graph.new(noon)
    overdue = graph.helper(is_overdue(_, graph.input(noon)))
    graph.remove(overdue)
    graph.watch(overdue)
  })

  expect report == ""  // A broken `require` has no message.
}

test "setting a removed input panics" {
  report = panic_of(() => {
    var graph = Graph.new(noon)
    deadline = graph.input(noon)
    graph.remove(deadline)
    graph.set(deadline, noon + 1h)
  })

  expect report.contains("the cell was removed")
}

fn any_true(edit now: Reader, flags: Input<List<Derived<Bool>>>) -> Bool {
  now.get(flags).any(flag => now.get(flag))
}

test "a value that depends on itself panics" {
  report = panic_of(() => {
    var graph = Graph.new(noon)
    flags = graph.input<List<Derived<Bool>>>([])
    graph.set(flags, [graph.derive(any_true(_, flags))])
    graph.refresh(noon)
  })

  expect report.contains("depends on itself")
}

test "two values can swap which reads which, and that's no cycle" {
  var graph = Graph.new(noon)
  a_reads = graph.input<List<Derived<Bool>>>([])
  b_reads = graph.input<List<Derived<Bool>>>([])
  a = graph.derive(any_true(_, a_reads))
  b = graph.derive(any_true(_, b_reads))
  graph.set(a_reads, [b])
  graph.refresh(noon)

  graph.set(b_reads, [a])
  graph.set(a_reads, [graph.helper(is_overdue(_, graph.input(noon)))])
  expect graph.refresh(noon).changed.keys() == [a.id, b.id] and graph.get(b)
}
