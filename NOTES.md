# Notes

## Open questions
- **Does a value that's read only in an untaken branch still cause wakeups?** SPEC.md says both that no value changes before the wake time and that an untaken branch never causes a wakeup, and for such a value the two disagree. Here the program chooses. A value is *watched* unless it's made as a helper or unwatched, and the wake time covers every watched value. A helper causes wakeups only while a watched value reads it. Watching is the default because a spare wakeup does less harm than a stale label. But a watched value is also *run* at each refresh, so one that's only safe inside its branch, such as a division, panics unless it's a helper. The alternative is to watch nothing by default.
- **Should a cell from another graph always be refused?** Each graph numbers its cells from 0, so `get`, `set` and `remove` take a stranger for their own cell of that number, and read, overwrite or remove it with no warning. Cells that are kept after a graph is rebuilt do the same. To catch it, `Graph.new` would have to take an id from its caller, or need a grant for random numbers.
- **Should a sleeping program be told how far back the clock may go?** A refresh only gives the next moment. If the system's clock is set back during the sleep, what's shown stays wrong until the program wakes, which is never if there's no wake time. The Update could give the earliest moment too, but the program would have to poll the clock to use it.
- **Should `is_open` wake only when its answer changes?** It also wakes when the zone's clocks change and where two stretches of hours meet, so a shop that never closes wakes every midnight. Looking further ahead would make each reading cost more.
- **Should every value be checked to read back as it was stored?** A type whose own StandIn loses something, such as the cents of a price, is read with that loss. A check would need each type to have `==`, cost a decoding for each run, and panic on a harmless cache. The same encoding keeps out types that contain themselves, and a Zone can't be an input.
- **Does a Graph have to be copyable?** It isn't, so that a computation can't copy its Reader. That keeps it out of term_ui's state and shared_state, which both copy their state to undo a panic.

## Rules that must always hold
1. Nothing that I'm watching changes between the time that I supplied and the wake time, unless I edit an input.
2. Whatever I read is what a fresh computation would give at the time that I supplied, even after the clock has moved backward.
3. A branch that wasn't taken never wakes me, and is never run. Nor is a value that it would read, unless I'm watching that too.
4. When a watched value changes, the next refresh tells me.
5. I'm never kept spinning: the wake time is later than the time that I supplied.
6. A value is computed again only when an answer that it got from the clock has expired, or a value that it read has changed.

## Other rules
- A wakeup comes when an answer from the clock expires, even if the value that's computed from it turns out the same.
- `is_open` and `today` also expire whenever the zone's clocks change, and `is_open` can at the end of one stretch of hours that runs into another.
- Windows and hours include their opening and leave out their closing. A window of no length never opens, and one that's at least as long as its period never closes.
- Hours that close at or before their opening time run into the next day, so 00:00 to 00:00 is a whole day.
- Hours follow the wall clock: those that a clock change skips don't happen, and those that it repeats happen twice.
- Rounding down goes toward the lower number even below zero, and rounding to the nearest takes a half up.
- A newly watched value is reported as changed by the next refresh. A value that changed and changed back between two refreshes may be too.
- Changed values are listed in the order that they were made.
- Two values count as the same only if they encode the same, so reordering a Map or a Set is an edit.
- Removing or unwatching twice does nothing more. Setting or watching a removed cell panics, and so does setting a derived value by way of an input from another graph.
- `today` stops at the ends of the years 0 to 9999.
