# Notes

## Open questions
- Rule 13 can't hold for every computation, since a user's own code shares the stack: in Wasm, a chain of records with 50 fields overflows at about 300. Is it enough that README.md's limits are for computations of an ordinary size, and say so? That's assumed for now.

## Rules that must always hold
1. Nothing that I'm watching changes between the time that I supplied and the wake time, unless I edit an input.
2. Whatever I read is what a fresh computation would give at the time that I supplied, even after the clock has moved backward or I've edited a calendar.
3. A branch that wasn't taken never wakes me, and is never run. Nor is a value that it would read, unless I'm watching that too or have made it quiet.
4. When a watched value changes, the next refresh tells me.
5. I'm never kept spinning: the wake time is later than the time that I supplied.
6. A value is computed again only when an answer that it got from the clock has expired, or a value that it read has changed.
7. A cell from a graph that's told apart from this one never reads, edits, watches, makes quiet, unwatches or removes anything in this one.
8. A graph never refuses a cell of its own as a stranger, wherever the cell was kept and however the clock has moved.
9. No method of the Reader gives an answer that can go stale unnoticed.
10. An answer about a calendar expires at exactly the moment when it changes, never sooner and never later.
11. If a quiet value differs from what it was at the refresh before, a refresh tells me, even if the clock has moved backward. It needn't if the value changed and changed back.
12. A quiet value never wakes me in its own right. A watched value that reads it still wakes me when it expires, as rule 1 needs.
13. A chain that's within README.md's limit for my host never overflows the stack, in whatever order its values were made.
14. Any of the package's types that I use to ask about the time can be kept as a value, alone, in a list or as an optional, and reads back as I gave it.

## Other rules
- A wakeup comes when an answer from the clock expires, even if the value that's computed from it turns out the same.
- Windows and hours include their opening and leave out their closing. A window of no length never opens, and one that's at least as long as its period never closes.
- Hours that close at or before their opening time run into the next day, so 00:00 to 00:00 is a whole day.
- Hours follow the wall clock: those that a clock change skips don't happen, and those that it repeats happen twice.
- Rounding down goes toward the lower number even below zero, and rounding to the nearest takes a half up.
- A helper that's newly watched or made quiet is reported as changed by the next refresh. A value that changed and changed back between two refreshes may be too.
- Going from watched to quiet, or back, isn't itself a change, and doesn't cancel one that's still to be reported.
- Changed values are listed in the order that they were made, watched and quiet ones together.
- Two values count as the same only if they encode the same, so reordering a Map or a Set is an edit.
- Removing, unwatching or making quiet twice does nothing more. Setting or watching a removed cell, or making it quiet, panics. So does setting a derived value by way of an input from a graph that can't be told apart.
- Two Updates are equal if their `changed` and `wake` are, whichever graphs they're from. In one that a program built itself, `has_changed` goes by the id alone.
- `today` stops at the ends of the years 0 to 9999.
- A special date's times keep the rules for hours above. Any that run into the next day do so even if that's a holiday.
- A calendar's answer is also kept for exactly as far back as it holds, so setting the clock back within that computes nothing again.
- What a program has saved of the package's types, with any earlier version, still reads back.
