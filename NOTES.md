# Notes

## Open questions
- **Does a value that's read only in an untaken branch still cause wakeups?** SPEC.md says both that no value changes before the wake time and that an untaken branch never causes a wakeup, and for such a value the two disagree. Here the program chooses. A value is *watched* unless it's made as a helper or unwatched, and the wake time covers every watched value. A helper causes wakeups only while a watched value reads it. Watching is the default because a spare wakeup does less harm than a stale label.

## Rules that must always hold
1. Nothing that I'm watching changes before the wake time, unless I edit an input.
2. Whatever I read is what a fresh computation would give at the time that I supplied, even after the clock has moved backward.
3. A branch that wasn't taken never wakes me, and is never run.
4. When a watched value changes, the next refresh tells me.
5. I'm never kept spinning: the wake time is later than the time that I supplied.
6. A value is computed again only when an answer that it got from the clock has expired, or a value that it read has changed.
