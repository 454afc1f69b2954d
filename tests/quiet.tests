// Quiet values are reported by each refresh, and never wake the program.

import expiry { Derived, Graph, Id, Input, Reader, Update }
import zone { Zone }
import ./computations { minutes_since }
import ./panics { panic_of }
import ./samples { friday, nine_to_five, utc }

fn is_due(edit now: Reader) -> Bool { now.has_reached(friday("12:05:00")) }

// Two quiet ages and a watched flag, made in that order.
type Board {
  graph: Graph,
  a_start: Input<Moment>,
  a: Derived<Int>,
  b: Derived<Int>,
  flag: Derived<Bool>,
}

fn Board.new() -> Board {
  var graph = Graph.new(friday("12:00:00"))
  a_start = graph.input(friday("11:58:10"))
  a = graph.helper(minutes_since(_, a_start))
  b = graph.derive(minutes_since(_, graph.input(friday("11:58:40"))))
  flag = graph.derive(is_due)

  // The order in which they're made quiet doesn't matter, and nor does what they were before.
  graph.make_quiet(b)
  graph.make_quiet(a)
  Board { graph, a_start, a, b, flag }
}

fn Board.refreshed() -> Board {
  var board = Board.new()
  _ = board.refresh("12:00:00")
  board
}

// Returns what's reported, in order, and then the wake time.
fn Board.refresh(edit self, now: Str) -> (Text, Moment?) {
  update = @graph.refresh(friday(now))
  (update.changed.keys().map(id => @describe(id)).join(" "), update.wake)
}

fn Board.describe(edit self, id: Id) -> Text {
  if id == @a.id { return "A={@graph.get(@a)}" }
  if id == @b.id { return "B={@graph.get(@b)}" }
  if id == @flag.id { "flag={@graph.get(@flag)}" } else { "other" }
}

test "quiet values are reported, and have expiries of their own, but don't set the wake time" {
  var board = Board.new()
  expect board.refresh("12:00:00") == ("A=1 B=1 flag=false", friday("12:05:00"))
  expect board.graph.expiry(board.a) == friday("12:00:10")
}

test "quiet values are reported as they change, whichever way the clock moves" {
  var board = Board.refreshed()
  expect board.refresh("12:00:20") == ("A=2", friday("12:05:00"))
  expect board.refresh("12:05:00") == ("A=6 B=6 flag=true", none)
  expect board.refresh("12:00:20") == ("A=2 B=1 flag=false", friday("12:05:00"))
}

test "going from quiet to watched and back moves the wake time, and isn't a change" {
  var board = Board.refreshed()
  board.graph.watch(board.b)
  expect board.refresh("12:00:00") == ("", friday("12:00:40"))

  for _ in 0..2 { board.graph.make_quiet(board.b) }
  expect board.refresh("12:00:00") == ("", friday("12:05:00"))
}

test "going from quiet to watched and back doesn't lose a change" {
  var board = Board.refreshed()
  board.graph.set(board.a_start, friday("11:50:00"))
  board.graph.watch(board.a)
  board.graph.watch(board.b)
  expect board.refresh("12:00:40") == ("A=10 B=2", friday("12:01:00"))

  board.graph.set(board.a_start, friday("11:40:00"))
  board.graph.make_quiet(board.a)
  board.graph.make_quiet(board.b)
  expect board.refresh("12:00:39") == ("A=20 B=1", friday("12:05:00"))
}

test "a quiet value that's unwatched is a helper, and is reported once it's quiet again" {
  var board = Board.refreshed()
  board.graph.unwatch(board.b)
  expect board.refresh("12:00:50") == ("A=2", friday("12:05:00"))

  board.graph.make_quiet(board.b)
  expect board.refresh("12:00:50") == ("B=2", friday("12:05:00"))
}

test "an edit reaches a quiet value, even if it's read before the refresh" {
  var board = Board.refreshed()
  board.graph.set(board.a_start, friday("11:50:00"))
  if each(false, true) { expect board.graph.get(board.a) == 10 }
  expect board.refresh("12:00:00") == ("A=10", friday("12:05:00"))
}

test "200 quiet labels share one wakeup each minute" {
  start = friday("12:00:00")
  var graph = Graph.new(start)
  for i in 0..200 {
    graph.make_quiet(graph.helper(minutes_since(_, graph.input(start - 1s - i * 17s))))
  }

  expect graph.refresh(start).wake is none

  _ = graph.derive(minutes_since(_, graph.input(start)))
  var update = graph.refresh(start)
  for minute in 1..=10 {
    expect update.wake == start + minute * 1m
    update = graph.refresh(start + minute * 1m)
    expect update.changed.size == 201
  }
}

test "a quiet value that's removed isn't reported" {
  var board = Board.refreshed()
  board.graph.remove(board.a)
  expect board.refresh("12:00:50") == ("B=2", friday("12:05:00"))
}

test "making a removed value quiet panics at once" {
  report = panic_of(() => {
    var board = Board.refreshed()
    board.graph.remove(board.a)
    board.graph.make_quiet(board.a)
  })

  expect report == ""  // A broken `require` has no message.
}

fn age_if(edit now: Reader, is_shown: Input<Bool>, minutes: Derived<Int>) -> Int? {
  if now.get(is_shown) { now.get(minutes) } else { none }
}

test "a watched value wakes the program for a quiet one only while it reads it" {
  var board = Board.refreshed()
  is_shown = board.graph.input(true)
  _ = board.graph.derive(age_if(_, is_shown, board.a))
  expect board.refresh("12:00:00") == ("other", friday("12:00:10"))
  expect board.refresh("12:00:10") == ("A=2 other", friday("12:01:10"))

  board.graph.set(is_shown, false)
  expect board.refresh("12:00:10") == ("other", friday("12:05:00"))
  expect board.refresh("12:01:10") == ("A=3 B=2", friday("12:05:00"))
}

fn is_lit(edit now: Reader) -> Bool {
  now.has_reached(friday("12:01")) and now.is_before(friday("12:02"))
}

test "a quiet light that goes on and off between two refreshes isn't reported" {
  var graph = Graph.new(friday("12:00"))
  light = graph.helper(is_lit)
  graph.make_quiet(light)
  reported = Update { changed: Set.of([light.id]), wake: none }
  expect graph.refresh(friday("12:00")) == reported and not graph.get(light)
  expect graph.refresh(friday("12:03")) == Update { changed: Set(), wake: none }
  expect graph.refresh(friday("12:01:30")) == reported and graph.get(light)
}

fn minutes_worked(edit now: Reader, start: Moment) -> Int {
  now.working_since(nine_to_five(), Zone.new_utc(), start, 1m)
}

fn is_office_open(edit now: Reader) -> Bool { now.is_working(nine_to_five(), Zone.new_utc()) }

test "a quiet age in working minutes follows a ticker and a sign over the weekend" {
  var now = friday("16:59:00"), graph = Graph.new(now)
  age = graph.helper(minutes_worked(_, friday("16:00:10")))
  graph.make_quiet(age)
  ticker = graph.derive(minutes_worked(_, friday("16:00:30")))
  sign = graph.derive(is_office_open)
  rows: List<(Moment, List<Id>, Int, Bool)> = [
    (friday("16:59:00"), [age.id, ticker.id, sign.id], 58, true),
    (friday("16:59:30"), [age.id, ticker.id], 59, true),
    (friday("17:00:00"), [sign.id], 59, false),
    (utc("2027-03-29T09:00:00"), [sign.id], 59, true),
    (utc("2027-03-29T09:00:30"), [age.id, ticker.id], 60, true),
  ]

  for row in rows {
    update = graph.refresh(now)
    expect (now, update.changed.keys(), graph.get(age), graph.get(sign)) == row
    now = try update.wake
  }
}
