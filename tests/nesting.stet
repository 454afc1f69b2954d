// Runs a chain whose values nest, and panics if it overflows the stack or gives a wrong answer.
// test/hosts.sh gives it the length that README.md calls safe. It runs just one chain, since
// JavaScript needs less stack once it has warmed up.
//
// It isn't in test/ because it needs arguments, and the gate runs each program there with none.

import bytes { Bytes }
import expiry { Calendar, Derived, Graph, Hours, Input, Reader, Weekday }
import random
import time { TimeOfDay }
import zone { Zone }
import ./checks { check }

const start: Moment = Moment.epoch()

// The order in which a chain's values are made, and what all but the last of them are.
type Order = forward | backward | last_first | shuffled
type Kind = helpers | watched | quiet | mixed

// A line of a running balance. Computing one takes much more stack than adding one to a number.
data Line is Bytes { balance: Int, title: Text, tags: List<Text>, due: Moment?, desk: Calendar }

fn first_line(edit now: Reader, opened: Moment) -> Line {
  midnight = TimeOfDay { hour: 0, minute: 0, second: 0, ms: 0 }
  desk = Calendar { weekly: [Hours { days: Weekday.all, opens: midnight, closes: midnight }] }
  balance = now.working_since(desk, Zone.new_utc(), opened, 1m)
  Line { balance, title: "opening balance", tags: [], due: none, desk }
}

// allow(may-not-terminate): Each value reads only the one before it in the chain.
fn line(edit now: Reader, opened: Input<Moment>, link: Input<Derived<Line>?>) -> Line {
  source = now.get(link) else return first_line(edit now, now.get(opened))
  before = now.get(source)
  Line {
    ..before,
    balance: before.balance + 1,
    title: "after {before.balance}",
    due: now.next_change(before.desk, Zone.new_utc()),
  }
}

// Adds a first line and `length` more, and returns the last, which is watched.
fn add_chain(
  edit graph: Graph,
  opened: Input<Moment>,
  length: Int,
  order: Order,
  kind: Kind,
) -> Derived<Line> {
  var rng = random.new(1)
  var chain = List.filled_by(length + 1, _ => {
    link = graph.input<Derived<Line>?>(none)
    (link, graph.helper(line(_, opened, link)))
  })

  match order {
    :forward => {}
    :backward => chain.reverse()
    :last_first => chain.push(chain.remove(0))
    :shuffled => rng.shuffle(edit chain)
  }

  for i in 0..length {
    (_, value) = chain[i]
    (next_link, _) = chain[i + 1]
    graph.set(next_link, value)
    chosen = if kind is :mixed { [Kind.helpers, :watched, :quiet][rng.below(3)] } else { kind }
    if chosen is :watched { graph.watch(value) }
    if chosen is :quiet { graph.make_quiet(value) }
  }

  (_, last) = chain[length]
  graph.watch(last)
  last
}

fn run_chain(length: Int, order: Order, kind: Kind) {
  var graph = Graph.new(start)
  opened = graph.input(start)
  last = add_chain(edit graph, opened, length, order, kind)
  check(graph.refresh(start).wake == start + 1m and graph.get(last).balance == length)
  check(graph.refresh(start + 1m).has_changed(last) and graph.get(last).balance == length + 1)
  check(graph.refresh(start).has_changed(last) and graph.get(last).balance == length)

  // With no refresh after an edit, even a chain that was made in order nests.
  graph.set(opened, start - 5m)
  check(graph.get(last).balance == length + 5)

  // This edit leaves the first line as it was, so the others are checked but not computed.
  graph.set(opened, start - 5m - 10s)
  check(graph.expiry(last) == start + 50s)
}

fn main() {
  [length, order, kind] = Env.args() else panic("give a length, an order and a kind")
  run_chain(
    length.to_int() else panic("the length isn't a number"),
    Order.from_name(order) else panic("there's no such order"),
    Kind.from_name(kind) else panic("there's no such kind"),
  )
}
