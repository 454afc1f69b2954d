// Checks that values which nobody is looking at don't slow a program down.

import expiry { Derived, Graph, Reader }

const start: Moment = Moment.epoch()

// allow(may-not-terminate): Each value here reads only older ones.
fn plus_one(edit now: Reader, number: Derived<Int>) -> Int { now.get(number) + 1 }
fn seconds(edit now: Reader) -> Int { now.since(start, 1s) }

// Returns how long 100 wakeups take for one label, beside others that have scrolled out of sight.
fn time_wakeups(hidden: Int) -> Duration {
  var graph = Graph.new(start)
  elapsed = graph.helper(seconds)
  _ = graph.derive(plus_one(_, elapsed))
  labels = List.filled_by(hidden, _ => graph.derive(plus_one(_, elapsed)))
  graph.refresh(start)
  for label in labels { graph.unwatch(label) }

  // The quickest round leaves out what's only done once, and the machine's other work.
  rounds = List.filled_by(5, round => {
    began = Clock.monotonic()
    for i in 0..100 { graph.refresh(start + (round * 100 + i) * 1s) }
    Clock.monotonic() - began
  })

  rounds.min() else panic("there were rounds")
}

fn main() -> u8 {
  (alone, crowded) = (time_wakeups(0), time_wakeups(50_000))
  Console.print("{alone} alone, and {crowded} beside 50,000 hidden labels")
  if crowded <= alone * 20 + 1ms { 0 } else { 1 }
}
