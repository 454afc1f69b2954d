# expiry
A Stet package for derived values that depend on the clock, such as "5 minutes ago", an overdue flag or a shop's open sign. Each value knows the next moment at which it could change, so your program can sleep until then instead of polling.

Add it to a project with `stet add PATH-TO-THIS-FOLDER local/expiry`. This program counts down from three, wakes once for each line, and ends when nothing can change any more:

```stet
import clock
import local/expiry { Graph, Input, Reader }

fn status(edit now: Reader, deadline: Input<Moment>) -> Text {
  due = now.get(deadline)
  if now.has_reached(due) { "overdue" } else { "due in {now.until(due, 1s)}s" }
}

fn main() {
  var graph = Graph.new(Clock.now())
  deadline = graph.input(Clock.now() + 3s)
  label = graph.derive(status(_, deadline))
  loop {
    update = graph.refresh(Clock.now())
    if update.has_changed(label) { Console.print(graph.get(label)) }
    wake = update.wake else return
    if clock.sleep_until(wake) is not :woke { return }
  }
}
```

demo/main.stet is a larger one, a notice board. Build and run it with `stet run demo/main.stet`.

## Computations
A computation is a named function that takes a `Reader`. The Reader never gives out the time itself. It answers questions, and records how long each answer holds. A computation that calls `Clock.now()` doesn't compile.

| Call | What it returns |
|-|-|
| `now.get(cell)` | An input or another derived value. |
| `now.has_reached(moment)`, `is_before`, `is_after` | Whether the time is `>=`, `<` or `>` the moment. |
| `now.since(start, unit)` | The whole units that have passed, rounded down. |
| `now.until(end, unit)` | The whole units that are left, rounded up. Both take `:down`, `:up` or `:nearest` as a third argument, and can be negative. |
| `now.is_in(Window { start, length, period })` | Whether a window that repeats at a fixed period is open. |
| `now.is_open([Hours { days, opens, closes }], zone)` | Whether a time zone's wall clock is within some weekly hours. |
| `now.today(zone)` | The date in a time zone. |

Ask only what you need, since each answer that expires is a wakeup. To choose between minutes and hours, test `now.is_before(posted + 1h)`, and not `now.since(posted, 1m) < 60`, which expires every minute.

## The graph
| Call | What it does |
|-|-|
| `Graph.new(now)` | Makes an empty graph. It never reads a clock itself. |
| `input(value)`, `set(input, value)` | Adds or edits a value of your own. |
| `derive(f(_, …))` | Adds a derived value, and watches it. |
| `helper(f(_, …))` | Adds one that isn't watched. It's computed when it's read, and causes wakeups only while a watched value reads it. |
| `watch(value)`, `unwatch(value)` | Turns one kind into the other. |
| `refresh(now)` | Moves to any time, earlier or later. Returns the ids of the watched values that `changed`, and when to `wake`, which is none for never. |
| `get(cell)` | Returns any value, as of the time that was last given. |
| `expiry(value)` | Returns the next moment at which one derived value could change. |
| `remove(cell)`, `has(cell)` | Frees a cell, or says whether it's still there. |

- **Refresh before you sleep.** A wake time covers the graph as it was at that refresh, so refresh again after you edit, add or watch something. Do so too if the system's clock is set back while you sleep.
- **A value can be of any type that's `Bytes`:** numbers, Text, Moments, optionals, lists, Maps, and your own types once they say `T is Bytes`. Values are kept encoded, so each `get` decodes a copy, and a field that's marked `skip` is lost. Stet takes such types for saved ones, and may ask you to record them before a release.
- **Cells are values too,** so an `Input<List<Derived<Bool>>>` can feed a count of tasks that come and go. Use a cell only with the graph that made it, since a mix-up isn't always caught.
- **Reading a removed cell panics,** and so does a value that depends on itself.

## Speed
A refresh looks only at the values that have expired or that an edit reaches, and at what those read. With 100,000 labels, a wakeup that changes one takes about 0.5 µs, computing them all takes 70 ms, and they use about 60 MB. Each value keeps its own copy of its function's arguments, so share a large one, such as a Zone, with `Frozen.of`. Helpers that read each other nest like function calls. A chain of 100,000 fits in a native program's stack.

## What's proved
- The comparisons, `since`, `until` and `is_in` give the right answer, and limit the computation to times at which that answer is still right, before now as well as after.
- The expiry that's worked out for each of those answers isn't early: the answer really does change then. That nothing shortens it on its way to the wake time is only tested.
- The timetable of watched values finds one whose limits leave out the new time whenever there is one, and its wake time is exactly the earliest of their expiries.

## What's only tested
Carrying the limits and edits from one value to the next isn't proved, so these three promises as a whole are tested:
- No watched value changes before the wake time unless an input is edited.
- Every read matches a fresh computation at the supplied time, even after the clock moves backward.
- A branch that wasn't taken never causes a wakeup.

tests/model.tests runs generated graphs beside a model that computes everything afresh, and compares each value, reported change and wake time. `is_open` and `today` are compared with lib/zone's wall clock around clock changes. Removal, and how often computations run, are tested by examples. That a unit or a period is positive is checked at run time.
