// Runs a chain that nests all the way down, and panics if it overflows the stack or gives a wrong
// answer. test/hosts.sh gives it the length that README.md calls safe.

import expiry { Derived, Graph, Reader }

const start: Moment = Moment.epoch()

fn minutes(edit now: Reader) -> Int { now.since(start, 1m) }

// allow(may-not-terminate): Each value reads only the one before it in the chain.
fn plus_one(edit now: Reader, before: Derived<Int>) -> Int { now.get(before) + 1 }

fn main() {
  [digits] = Env.args() else panic("give a length")
  length = digits.to_int() else panic("the length isn't a number")
  var graph = Graph.new(start), last = graph.helper(minutes)
  for _ in 0..length { last = graph.helper(plus_one(_, last)) }
  if graph.get(last) != length { panic("a chain gave a wrong answer") }
}
