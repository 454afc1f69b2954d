// Checks that the values which a call has no need of don't slow it down. It times each kind of call
// in a small graph, and then again beside a crowd of each kind of idle value.

import expiry { Derived, Graph, Input, Reader }

const start: Moment = Moment.epoch()
const crowd = 100_000
const calls_in_round = 40

// Why the crowd needs no work. The `distant` and `quiet` values expire much later, and the others
// read the same cells as the one label.
type Idle = never_read | unwatched | removed | not_refreshed | distant | quiet
type Call = tick | tick_back | edit_input | come_and_go

// allow(may-not-terminate): Each value here reads only older ones.
fn sum(edit now: Reader, elapsed: Derived<Int>, bonus: Input<Int>) -> Int {
  now.get(elapsed) + now.get(bonus)
}

fn seconds(edit now: Reader) -> Int { now.since(start, 1s) }
fn has_ended(edit now: Reader) -> Bool { now.has_reached(start + 1000h) }

type Board { graph: Graph, elapsed: Derived<Int>, bonus: Input<Int>, label: Derived<Int> }

fn Board.new(idle: Idle, count: Int) -> Board {
  var graph = Graph.new(start)
  elapsed = graph.helper(seconds)
  bonus = graph.input(0)
  label = graph.derive(sum(_, elapsed, bonus))
  others = List.filled_by(count, _ => graph.helper(sum(_, elapsed, bonus)))
  for other in others {
    if idle is :distant {
      _ = graph.derive(has_ended)
    } else if idle is :quiet {
      graph.make_quiet(graph.helper(has_ended))
    } else if idle is not :never_read {
      graph.watch(other)
    }
  }

  graph.refresh(start)
  for other in others {
    if idle is :unwatched { graph.unwatch(other) }
    if idle is :removed { graph.remove(other) }
  }

  Board { graph, elapsed, bonus, label }
}

fn Board.make(edit self, call: Call, step: Int) {
  match call {
    :tick => @graph.refresh(start + step * 1s)
    :tick_back => @graph.refresh(start - step * 1s)
    :edit_input => @graph.set(@bonus, step)
    :come_and_go => {
      visitor = @graph.derive(sum(_, @elapsed, @bonus))
      _ = @graph.expiry(visitor)
      @graph.remove(visitor)
    }
  }

  _ = @graph.get(@label)
}

// Returns the time of the quickest round, which leaves out what's only done once, and the machine's
// other work.
fn time_calls(call: Call, idle: Idle, count: Int) -> Duration {
  var board = Board.new(idle, count)
  rounds = List.filled_by(5, round => {
    began = Clock.monotonic()
    for i in 0..calls_in_round {
      board.make(call, round * calls_in_round + i)
      if idle is not :not_refreshed and call is :edit_input { board.graph.refresh(start) }
    }

    Clock.monotonic() - began
  })

  rounds.min() else panic("there were rounds")
}

fn main() -> u8 {
  var status = u8(0)
  for idle in Idle.all {
    for call in Call.all {
      // A tick is a refresh, which does need the watched values that have expired.
      if idle is :not_refreshed and call is :tick | :tick_back { continue }
      (alone, crowded) = (time_calls(call, idle, 0), time_calls(call, idle, crowd))
      if crowded > alone * 20 + 200us {
        Console.print("{call} takes {alone} alone, and {crowded} beside values that are {idle}")
        status = 1
      }
    }
  }

  status
}
