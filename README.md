# expiry
This is a Stet package for values that depend on the clock, such as "5 minutes ago", an overdue flag or a shop's open sign. Such values go stale with no edit at all. Here each one knows the next moment at which it could change, so your program can sleep until then instead of polling.

Much of it is [proved](#whats-proved), and the rest is [tested](#whats-only-tested).

## Getting started
Add the package to a project with `stet add PATH-TO-THIS-FOLDER local/expiry`. Then save this program as src/main.stet, and run it with `stet run src/main.stet`. It counts down from three, wakes once for each line, and ends when nothing can change any more:

```stet
import clock
import local/expiry { Graph, Input, Reader }

fn status(edit now: Reader, deadline: Input<Moment>) -> Text {
  due = now.get(deadline)
  if now.has_reached(due) { "overdue" } else { "due in {now.until(due, 1s)}s" }
}

fn main() {
  var graph = Graph.new(Clock.now())
  deadline = graph.input(Clock.now() + 3s)
  label = graph.derive(status(_, deadline))
  loop {
    update = graph.refresh(Clock.now())
    if update.has_changed(label) { Console.print(graph.get(label)) }
    wake = update.wake else return
    if clock.sleep_until(wake) is not :woke { return }
  }
}
```

```text
due in 3s
due in 2s
due in 1s
overdue
```

demo/main.stet is a larger example, a notice board. In this folder, run it with `stet run demo/main.stet`.

## The graph
A `Graph` holds *cells* of two kinds. An *input* is a value that you set, such as the deadline above. A *derived value*, such as the label, is computed from the time and from other cells. You give the graph the time by calling `refresh`, which tells you what has changed and when to wake for the values that you *watch*.

| Call | What it does |
|-|-|
| `Graph.new(now)`, `Graph.new(now, number)` | Makes an empty graph. It never reads a clock itself. The number, which is 0 if it's left out, tells it from others that are made at the same time. |
| `input(value)`, `set(input, value)` | Adds or edits a value of your own. |
| `derive(f(_, …))` | Adds a derived value, and watches it. |
| `helper(f(_, …))` | Adds one that's neither watched nor quiet. It's computed when it's read, and causes wakeups only while a watched value reads it. |
| `watch(value)`, `make_quiet(value)`, `unwatch(value)` | Makes any derived value watched, [quiet](#quiet-values) or a helper. |
| `refresh(now)` | Moves to any time, earlier or later. Returns the ids of the watched and quiet values that `changed`, and when to `wake`, which is none for never. |
| `get(cell)` | Returns any value, as of the time that was last given. |
| `expiry(value)` | Returns the next moment at which one derived value could change. |
| `remove(cell)`, `has(cell)` | Frees a cell, or says whether it's in this graph. |

## Computations
A derived value comes from a *computation*, which is a named function that takes a `Reader`, as `status` does above. The Reader never gives out the time itself. It answers questions, and records how long each answer holds. A computation that calls `Clock.now()` doesn't compile.

| Call | What it returns |
|-|-|
| `now.get(cell)` | An input or another derived value. |
| `now.has_reached(moment)`, `is_before`, `is_after` | Whether the time is `>=`, `<` or `>` the moment. |
| `now.since(start, unit)` | The whole units that have passed, rounded down. |
| `now.until(end, unit)` | The whole units that are left, rounded up. Both take `:down`, `:up` or `:nearest` as a third argument, and can be negative. |
| `now.is_in(Window { start, length, period })` | Whether a window that repeats at a fixed period is open. |
| `now.is_open([Hours { days, opens, closes }], zone)` | Whether a time zone's wall clock is within some weekly hours. |
| `now.today(zone)` | The date in a time zone. |
| `now.is_working(calendar, zone)` | Whether a [calendar](#calendars) is open. |
| `now.next_change(calendar, zone)` | The first later moment at which it closes or opens, or none if it never does. |
| `now.working_since(calendar, zone, start, unit)`, `now.working_until(calendar, zone, end, unit)` | Like `since` and `until`, with the same roundings, but counting only while it's open. |

Ask only what you need, since each answer that expires is a wakeup, even if the value that's computed from it turns out the same. To choose between minutes and hours, test `now.is_before(posted + 1h)`, and not `now.since(posted, 1m) < 60`, which expires every minute. `is_open` and `today` also expire whenever the zone's clocks change, and `is_open` can where one stretch of hours runs into another, so a shop that never closes wakes you each midnight. The four questions about a calendar have no such spare wakeups: each expires exactly when its answer changes.

## Limits and warnings
- **A value that's only wanted, or only safe, inside a branch has to be a helper.** A watched value wakes the program and is run at a refresh in its own right, whoever reads it. So one made by `derive` causes wakeups while its branch isn't taken, and panics there if it divides by zero. A quiet one is run at a refresh too, so it would also panic.
- **Refresh before you sleep.** A wake time covers the graph as it was at that refresh, so refresh again after you edit, add or watch something, or make it quiet. Do so too if the system's clock is set back while you sleep. A refresh gives only the next moment, and not how far back the clock may go, so what you show can be wrong until then.
- **A value's type has to be `Bytes`:** numbers, Text, Moments, optionals, lists, Maps, and your own types once they say `T is Bytes`. `Calendar`, `SpecialDate`, `Shift`, `Hours`, `Weekday`, `Window` and `Rounding` all are, so a list of holidays can be an input. Values are kept encoded, so each `get` decodes a copy, which matters for a [large table](#large-tables). A type doesn't compile if it has a `skip` field, contains itself or is an optional of an optional, and a Zone can't be an input. If you write how a type is encoded, as with a StandIn, it has to read back as it was, and nothing checks that. Stet takes such types for saved ones, and may ask you to record them before a release. What you've saved of this package's types with any earlier version still reads back.
- **Cells are values too,** so an `Input<List<Derived<Bool>>>` can feed a count of tasks that come and go. But that count costs all of its tasks at each wakeup for any one of them: from 7 to 30 ms for 100,000.
- **A cell from another graph is refused.** Given such a *stranger*, `get`, `set`, `watch`, `make_quiet`, `unwatch`, `expiry`, `remove` and a computation's `get` panic, even if it's been removed from its own graph. `has` and `has_changed` are false, and it never equals one of this graph's cells. You can keep one inside a value, where it stays a stranger. A bare `id` is only unique within its graph.
- **Number graphs that may be made at the same time,** such as one for each user. Two graphs are told apart only if they were made with different times, by as little as a microsecond, or different numbers. Refreshing doesn't change that. If both are the same, a mix-up usually isn't caught, and reads, edits or removes another cell.
- **A Graph can't be copied,** so it can't go in state that's copied to undo a panic, such as term_ui's or shared_state's. See [where to keep one](#servers-and-web-pages).
- **Reading a removed cell panics,** and so does a value that depends on itself.

## Calendars
A `Calendar { weekly, special_dates }` has a list of `Hours`, and a list of `SpecialDate { date, shifts }`. It's a value like any other, so make it an input if you'll add holidays while the program runs. Two of its methods don't involve the present time, so they work with or without a graph, and cause no wakeup:

| Call | What it returns |
|-|-|
| `calendar.working_time(zone, from, to)` | The real time that passes while it's open, to the microsecond. It's negative if `to` is the earlier. |
| `calendar.deadline(zone, start, amount)` | The earliest moment, from `start` on, by which that much working time has passed, or none if there will never be enough. An amount that runs out at closing time is due then. |

- **A special date's shifts replace the weekly hours that open on that date,** so with none it's a holiday. Hours or shifts that opened the evening before still run to their end. The dates may be in any order, and if one is given twice, the later entry counts.
- **`Hours` and a `Shift { opens, closes }` both follow the wall clock.** Each includes its opening and leaves out its closing, and runs into the next day if it closes at or before its opening time, so 00:00 to 00:00 is a whole day. Hours that overlap or touch count once.
- **Beyond the years 0 to 9999, the weekly hours go on, and the zone's clocks no longer change.** Time ends with the last Moment, about 18,000 years after 1970, so a change or a deadline that would be later is none.

This help desk closes early before Easter. In place of sleeping, it jumps to each wake time:

```stet
import local/expiry { Calendar, Graph, Hours, Input, Reader, Shift, SpecialDate, weekdays }
import time { Date, TimeOfDay }
import tzdata
import zone { Zone }

fn board(edit now: Reader, desk: Input<Calendar>, place: Zone, raised: Moment) -> Text {
  calendar = now.get(desk)
  due = calendar.deadline(place, raised, 8h) else return "no deadline"
  left = "{now.working_until(calendar, place, due, 1m)} working minutes left"
  if now.is_working(calendar, place) { return "open, {left}" }
  opening = now.next_change(calendar, place) else return "closed for good, {left}"
  "opens {place.format("%A %H:%M", opening)}, {left}"
}

fn hour(number: Int) -> TimeOfDay { TimeOfDay.of(number, 0, 0) else panic("it's an hour") }
fn march(day: Int) -> Date { Date.of(2027, 3, day) else panic("it's a date") }

fn main() {
  berlin = tzdata.load("Europe/Berlin") else panic("it's a zone")
  office = Calendar {
    weekly: [Hours { days: weekdays, opens: hour(9), closes: hour(17) }],
    special_dates: [
      SpecialDate { date: march(25), shifts: [Shift { opens: hour(9), closes: hour(12) }] },
      SpecialDate { date: march(26), shifts: [] },
      SpecialDate { date: march(29), shifts: [] },
    ],
  }

  raised = berlin.start_of_day(march(25)) + 10h + 30m
  var now = raised + 89m, graph = Graph.new(now)
  label = graph.derive(board(_, graph.input(office), berlin, raised))
  for _ in 0..4 {
    update = graph.refresh(now)
    Console.print("{berlin.format("%a %H:%M", now)}  {graph.get(label)}")
    now = update.wake else return
  }
}
```

```text
Thu 11:59  open, 391 working minutes left
Thu 12:00  opens Tuesday 09:00, 390 working minutes left
Tue 09:00  open, 390 working minutes left
Tue 09:01  open, 389 working minutes left
```

## Quiet values
A quiet value is for a label that can wait until you're awake anyway. Each refresh brings it up to date, and lists it among the watched values if it differs from what it was at the refresh before. It needn't be listed if it changed and changed back. The wake time ignores it, though `expiry` still gives its own. A helper that's made quiet or watched is reported by the next refresh. Going from watched to quiet, or back, isn't itself a change, and doesn't cancel one that's still to be reported.

**To have many labels share one wakeup each minute,** make them all quiet, and watch one value that changes each minute. No label is then more than a minute behind. These 200 ages would otherwise wake the program 200 times a minute:

```stet
import local/expiry { Graph, Reader }

fn minutes_since(edit now: Reader, start: Moment) -> Int { now.since(start, 1m) }

fn main() {
  start = Moment.epoch()
  var now = start, graph = Graph.new(now)
  ages = List.filled_by(200, i => graph.helper(minutes_since(_, start - i * 100ms)))
  for age in ages { graph.make_quiet(age) }
  _ = graph.derive(minutes_since(_, start))  // This alone sets the wake time.

  for _ in 0..3 {
    update = graph.refresh(now)
    Console.print("{now}  redraw {ages.count(age => update.has_changed(age))} labels")
    now = update.wake else return  // A real program would sleep until then.
  }
}
```

```text
1970-01-01T00:00:00.000Z  redraw 200 labels
1970-01-01T00:01:00.000Z  redraw 200 labels
1970-01-01T00:02:00.000Z  redraw 200 labels
```

- **For ages in working minutes, watch `working_since` instead,** so that you sleep while the calendar is closed. Watch `is_working` too, so that the labels are brought up to date as it closes.
- **A watched value that reads a quiet one still wakes you when that expires,** as it does for a helper, since it could change then. So have an overdue flag ask `has_reached`, and not read the age.

## Large tables
**Don't keep a large table in one input.** Each `get` of a list decodes all of it, and an edit to it runs every value that reads it. So with a label for each of 60,000 rows, editing one row takes tens of seconds. Give each row its own input instead:

```stet
import local/expiry { Graph, Input, Reader }

fn label(edit now: Reader, row: Input<Text>) -> Text { now.get(row).upper_ascii() }

fn main() {
  now = Moment.epoch()
  var graph = Graph.new(now)
  rows = List.filled_by(60_000, i => graph.input<Text>("row {i}"))
  labels = rows.map(row => graph.derive(label(_, row)))
  by_id = Map.of(labels, cell => (cell.id, cell))
  Console.print("draw {graph.refresh(now).changed.size} labels")

  graph.set(rows[41], "edited")
  for id in graph.refresh(now).changed { Console.print("redraw {graph.get(by_id[id])}") }
}
```

```text
draw 60000 labels
redraw EDITED
```

In a native program, all of that takes well under a second, and the edit and its refresh take a few microseconds. If rows come and go, add and remove their inputs and labels, and keep their order in a list that the labels don't read.

## Long chains
In a *chain*, such as a running balance, each value reads the one before. **Values nest, like function calls, whenever one reads another that isn't up to date yet.** That goes for helpers, watched values and quiet ones alike, in a refresh as well as in `get` or `expiry`. Nesting too deeply overflows the stack, which is a panic. A chain of up to this length is safe, in whatever order its values were made:

| Host | Safe length |
|-|-:|
| Native | 20,000 |
| JavaScript | 400 |
| Wasm | 400 |

Those are for a native program's default stack and for node's, and for computations of an ordinary size, such as one that reads and returns a record of a dozen fields. Your own code shares the stack, so allow less if it recurses or has very wide records: with 50 fields, about 300 fit in Wasm and 14,000 natively. A browser's worker, or another language that calls your library, may give you less stack too.

**To build a longer chain, keep it from nesting.** A refresh takes the watched and quiet values oldest first, so this works for any length, on every host:
1. Make each value after the ones that it reads. That includes a heading which reads the end of the chain.
2. Watch each one, or make it quiet. Helpers can lie between them, so long as each run of those is within the safe length.
3. Once you've added, edited or removed anything, refresh before you call `get` or `expiry`.

## Servers and web pages
**Don't share a graph behind a lock.** A panic in an edit of a `locked` or `shared` value ends the whole process, even if the caller is in `tasks.isolated`. Computations run inside `refresh`, `get` and `expiry`, so one caller whose input makes one divide by zero would stop the server for everyone.

**A server should keep each graph as a local variable of one isolated task,** such as a request, a connection's handler or a call of `tasks.isolated`. A panic then ends only that task, and loses only its graph. Give each caller its own graph if you can. If they have to share one, have them send requests to the task that owns it, and start that task again if it panics:

```stet
import tasks
import local/expiry { Graph, Input, Reader }
import server/mailbox

// A caller sends a number of people, and is told each one's share.
locked port Shares = mailbox.Mailbox<Int, Int>

fn share(edit now: Reader, people: Input<Int>) -> Int { 60 / now.get(people) }

fn serve_graph() {
  var graph = Graph.new(Clock.now())
  people = graph.input(1)
  each_gets = graph.derive(share(_, people))
  mailbox.serve(Shares, count => {
    graph.set(people, count)
    graph.refresh(Clock.now())
    graph.get(each_gets)
  })
}

fn keep_serving() {
  while not tasks.is_canceled() {
    tasks.isolated(() => serve_graph()) catch tasks.StopReport(_) {
      Log.line("starting a new graph")
    }
  }
}

fn run_callers() {
  answers = tasks.map([3, 0, 4], count => {
    "{count} people get {mailbox.call(Shares, count)} each" catch _ { "{count} people: it failed" }
  })

  for answer in answers { Console.print(answer) }
}

fn main() {
  with Shares = mailbox.new() { tasks.cancel_when(run_callers, keep_serving) }
}
```

```text
3 people get 20 each
0 people: it failed
4 people get 15 each
```

The new graph has none of the old one's edits, so keep the inputs that matter in a store too, and build it from those. Save an edit only once its refresh has returned, or the new graph may panic in the same way.

**A web page has to keep its graph in a task,** as a local variable, since a page's `var` can't hold one. Have the task copy what's to be shown into vars.

## Speed
A refresh looks only at the values that have expired or that an edit reaches, and at what those read. A helper that nobody reads any more is visited once, and then costs no time. Quiet values cost what watched ones do, so 100,000 that haven't expired don't slow a refresh. With 100,000 labels, a wakeup that changes one takes about 1 µs, computing them all takes 100 ms, and they use about 60 MB. Each value keeps its own copy of its function's arguments, so share a large one, such as a Zone, with `Frozen.of`.

Each question about a calendar reads all of it, and then takes a step for each change of the clocks that it has to cross. With 1,000 special dates, one that covers the years 0 to 9999 takes under 100 ms. With 100, computing 1,000 timers that began a year ago takes about 40 ms. A zone from a TZ string that has daylight saving time all year is an exception: lib/zone takes milliseconds to find that its clocks never change, so there those timers take seconds. lib/tzdata has no such zone.

## What's proved
In short, these things are proved:
- Each answer that a computation gets about the time is right, and isn't kept once it's wrong.
- A result is reused only while everything that it read still holds.
- Unless you edit an input, no watched value changes before the wake time.
- A refresh reports each watched or quiet value that differs from what it was at the refresh before.

The proofs [can't see into your computations](#where-the-proofs-stop), and they take lib/zone's word for time zones, and for dates in the years 0 to 9999. So the whole promise, that every read equals a fresh computation, is [only tested](#whats-only-tested). So is that you're never woken early.

### In detail
The claims are about calls that return. A *reading* is one question that a computation asks about the time. The *limits* of a reading or a value are the first and last moments for which it's kept, and it *expires* when the time goes outside them.

**Readings of the clock** (reader.stet, proved.stet, and a file for each kind)
- The comparisons, `since`, `until`, `is_in` and `is_open` give the right answer, and it's only kept for times at which it's still right, before now as well as after. The same goes for `today`, in the years 0 to 9999. `is_open` and `today` take lib/zone's word for a zone's offsets and dates.
- No method of the Reader gives a stale answer: for as long as the graph would keep one, asking again would give the same. For `today` that's proved in those same years. For `get` it's proved of an Int input, which runs the same code as any other cell.

**Calendars** (calendars.stet says what's meant, and working_time.stet, reader.stet and proved.stet have the claims)
- `is_working` and `next_change` follow the rules for weekly hours and special dates above. `working_time` gives just what counting each open microsecond would, and `working_since` and `working_until` round that count. `deadline` gives the earliest moment with enough, and none only if there's no such Moment. That holds for every calendar, zone and Moment, taking lib/zone's word for the offsets.
- The answer to each of the four questions is only kept for times at which it's still right, before now as well as after.
- From one moment to a later one, the working time is never negative, or more than the time that passed. From a start to its deadline, it's exactly the amount that was given.
- A calendar with no special dates is open exactly when `is_open` says that its weekly hours are.

**When a reading expires** (a file for each kind of reading)
- A comparison, `since`, `until`, `is_in` and each question about a calendar work out the exact moment at which their answer next changes. A question about a calendar also works out exactly how far back it holds.
- That the Reader then records just those limits is only tested. So it isn't proved that you're never woken early.

**Carrying limits and edits from one value to the next** (nodes.stet, recompute.stet and reader.stet)
- A result is only reused while the time is within the limits of its own readings, and every value that it read is still there, unchanged and good for that time. That holds however indirect the reads are, and after any edits, removals and moves of the clock. `get` returns such a result, or a new one.
- A value expires only when its last run's readings do, or a value that this run read. So a branch that only an earlier run took can't wake the program.
- A computation runs only if it never has, if one of its readings has expired, or if a value that it read has changed or been removed.
- When one of a value's own readings has expired, deciding to run it again computes nothing that it read last time, which may be in a branch that's no longer taken.

**Refreshing** (expiry.stet, tracker.stet and proved.stet)
- After a refresh, every watched value is good from the supplied time until the wake time. With no edit, a second refresh at any moment from that time until just before the wake time changes no watched value, and reports only quiet ones.
- After a refresh, every quiet value is good for the supplied time. If its result differs from the one at the refresh before, it's reported, whichever way the clock has moved.
- The wake time is later than the supplied time, and is exactly the earliest expiry of a watched value. So a quiet value never sets it, and with nothing watched there's none.
- A refresh reports a watched or quiet value exactly if, since the last refresh, it was made, was a helper or was computed with a different result. So a change that's undone before the value is next computed isn't reported, as when a quiet sign opens and closes while you sleep.
- Going from watched to quiet, or back, neither adds a report nor loses one.
- Only `derive` and `watch` make a value watched, only `make_quiet` makes one quiet, and each does so to only that one value.

**Cells from other graphs** (expiry.stet, reader.stet, recompute.stet and proved.stet)

These tell graphs apart only by the time and the number that they were made with. If two share both, each takes the other's cells for its own.
- A graph gives each cell the time and the number that it was made with, and no call changes those. A cell that's encoded decodes as the same cell.
- No call of `get`, `set`, `watch`, `make_quiet`, `unwatch`, `expiry`, `remove` or a computation's `get` returns for a stranger. That's because each checks on every call.
- `has` is true of exactly the graph's own cells that it still holds, and `remove` frees the cell that it's given. That it frees no other is only tested.
- For a refresh's Update, `has_changed` is true of exactly the graph's own cells that it lists.

**Kept values** (proved.stet)
- A `Calendar`, `SpecialDate`, `Shift`, `Hours`, `Weekday`, `Window` or `Rounding` that's encoded decodes as the same value, whether it's alone, in a list or an optional.

### Where the proofs stop
A computation is your code, so the proofs can't see into it. Those on carrying limits, on refreshing and on a graph's time and number suppose that it does nothing to its Reader but call its methods (`is_intact` in reader.stet). Any series of those calls is proved to keep what those proofs rely on. For a reused result to equal a fresh one, two more things have to be true: a computation gives the same result for the same answers, and a value decodes as what was encoded.

No claim shows that a computation has no other way to read the time or a value. The compiler sees to that, and test/misuse.sh checks that it refuses a computation which uses the Clock, reads one of the Reader's fields, copies the Reader or calls a plain function of reader.stet. test/methods.sh fails if the Reader has a public method that the proof about stale answers doesn't call, or any public field or trait. test/additions.sh adds methods to a copy of the package, and checks that they're caught.

## What's checked at run time
Each of these panics if it's false:
- A unit or a period is positive, and a deadline's amount isn't negative.
- A cell isn't a stranger.
- A cell that's read, set, watched or made quiet hasn't been removed, and no value depends on itself.
- A cell that's set is an input. `set`'s signature also rules out a derived value of the same graph.
- When an update ends, no value that it read has changed since. The proofs in nodes.stet use this check, so that they needn't suppose anything of a computation.

## What's only tested
- Every read equals a fresh computation at the supplied time. That's the whole promise, and it includes running the right function for each value, and keeping its arguments.
- A branch that isn't taken is never run. Only the one case above is proved.
- You aren't woken early, and `is_open` and `today` expire no sooner than this page says.
- A stranger's panic says why, and a graph never refuses a cell of its own.
- Values nest only as described under [Long chains](#long-chains), and the safe lengths there fit in the stack.
- What an earlier version saved still reads back.
- A correct program never panics or hangs, changed values are listed in order, and the package is fast.

### Where the tests are
`stet prove --thorough` checks the proofs, and `stet test --thorough --scripts` runs all the tests. These are the main ones:

| File | What it checks |
|-|-|
| tests/model.tests | It runs generated graphs beside a model that computes everything afresh, and compares each value, reported change and wake time. The graphs use every kind of reading, move the clock both ways, add and remove cells, switch values among watched, quiet and helper, and have branches that panic if they're run. |
| local_time.tests, working_time.tests | They compare `is_open`, `today` and every question about generated calendars with lib/zone's wall clock, around clock changes. |
| expiry.tests, tests/calendars.tests, tests/quiet.tests | They have worked examples of the graph's calls, of calendars and of quiet values. |
| tests/strangers.tests | It tries each call with the cells of generated pairs of graphs. |
| tests/saved.tests | It reads bytes that earlier versions wrote. |
| test/kept_types.sh | It keeps and edits generated values of each type for asking about the time. |
| test/hosts.sh | It runs a chain of each safe length on its host, made in four orders. It also runs the chain of 10,000 in tests/chains.tests as JavaScript and Wasm. |
| test/scale.stet | It runs graphs of 100,000 values, including a chain of helpers that each add one. |
| tests/feed.tests, test/feed.sh | They check the answers of feeds of "5 min ago" labels, with 3 to 100,000 posts. |
| test/large_calendars.stet | It times the largest calendars. |
| test/idle.stet | It checks that values which a call has no need of don't slow it down. |
| test/readme.sh | It runs each example on this page, compares what it prints, and times the large table. |

`slow/compare_speed.py COMMIT` times large feeds against an earlier commit, and fails if one has got slower. They have watched labels, quiet ones or both, which expire singly or in crowds. It's run by hand, since timings can differ by chance.
