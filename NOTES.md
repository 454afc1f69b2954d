# Notes

## Rules that must always hold
1. Nothing that I'm watching changes between the time that I supplied and the wake time, unless I edit an input.
2. Whatever I read is what a fresh computation would give at the time that I supplied, even after the clock has moved backward or I've edited a calendar. So no method of the Reader gives an answer that can go stale unnoticed.
3. If a watched or quiet value differs from what it was at the refresh before, a refresh tells me, even if the clock has moved backward. If it changed and changed back, a refresh may tell me, but needn't.
4. A branch that wasn't taken never wakes me, and is never run. Nor is a value that it would read, unless I'm watching that too or have made it quiet.
5. A quiet value never wakes me in its own right. A watched value that reads it still wakes me when it expires, as rule 1 needs.
6. I'm never kept spinning: the wake time is later than the time that I supplied.
7. A value is computed again only when an answer that it got from the clock has expired, or a value that it read has changed.
8. An answer about a calendar expires at exactly the moment when it changes, never sooner and never later.
9. A cell from a graph that's told apart from this one never reads, edits, watches, makes quiet, unwatches or removes anything in this one. A graph never refuses a cell of its own as a stranger, wherever the cell was kept and however the clock has moved.
10. A chain of computations of an ordinary size, as README.md describes them, never overflows the stack if it's within the safe length for my host, in whatever order its values were made.
11. Any of the package's types that I use to ask about the time can be kept as a value, alone, in a list or as an optional, and reads back as I gave it.

## Other rules
- A Window includes its opening and leaves out its closing. One of no length never opens, and one that's at least as long as its period never closes.
- Hours and shifts that a clock change skips don't happen, and those that it repeats happen twice.
- Rounding down goes toward the lower number even below zero, and rounding to the nearest takes a half up.
- `today` stops at the ends of the years 0 to 9999.
- A calendar's answer is kept for exactly as far back as it holds, so setting the clock back within that computes nothing again.
- Changed values are listed in the order that they were made, watched and quiet ones together.
- Two values count as the same only if they encode the same, so reordering a Map or a Set is an edit.
- Removing, unwatching or making quiet twice does nothing more, and nor does unwatching a removed value.
- Two Updates are equal if their `changed` and `wake` are, whichever graphs they're from. In one that a program built itself, `has_changed` goes by the id alone.
