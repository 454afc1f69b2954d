# Reviews

## 2027-01-07, at 2ac55f6
**No bug found.**

### What was tried
All of it ran through a separate program that imports the package.
- **Zones and calendars.** Random calendars in every zone of lib/tzdata, around its clock changes, with the clock jumping both ways. At 70,720 times, the answers, expiries, deadlines and working times agreed with a separate model on Python's zoneinfo.
- **The ends of time.** Five calendars in every zone, at the ends of the years 0 to 9999 and at the first and last Moments. None panicked or spun, and no refresh took over 30 ms.
- **Graphs whose reads turn around,** so that A reads B at one time and B reads A at another. In 5 million random edits, reads, refreshes and switches among watched, quiet and helper, no value was stale, no change was slept through, and no cycle was wrongly found.
- **Odd values,** such as none in a field with a default, empty records, -0.0, a reordered Set and a 50 MB Text. Each read back and had its change reported, or else didn't compile.
- **Size and ties.** 400,000 values that expire at once took about four times as long as 100,000. Idle quiet values didn't slow a refresh. A chain of 100,000 helpers also fits in a task's stack.
- **The ticket's board,** built as README.md advises. Its 200 ages took 2,411 refreshes in a week, and none fell more than a minute behind.

### For the owner to decide
None of these is counted as a bug, but each could hurt a user.
1. **A quiet value that changes and changes back between two refreshes isn't reported.** Make a quiet sign that's true from 00:01 to 00:02, and refresh at 00:00 and 00:03. Nothing is listed. That's right for a label, but a program that counts or logs openings loses one, and rule 11 in NOTES.md can be read as promising it. README.md called it proved that a value is reported "even if it changed back", which holds only if it was computed in between.
2. **A watched flag that reads a quiet age brings its wakeups back.** A flag for `age >= 60` woke the program 60 times before it turned true, and each minute after that. README.md warns of this, and rule 1 needs it, but the ticket says that a quiet value never wakes you.
3. **A quiet value is run even if its only reader's branch isn't taken.** A helper for `100 / n`, read only while `n` isn't 0, panics at the next refresh once it's made quiet with `n` at 0. README.md warns of this too.
4. **A very long chain of watched values can overflow the stack in a refresh.** 150,000 of them, each reading the next one made, panic. A million that each read the one before are fine, until a watched value that was made first reads the last. README.md gives this limit only for helpers, and for a `get` before a refresh.
5. **The package's smaller types can't be values by themselves.** An input of `List<SpecialDate>`, `Weekday` or `Rounding` doesn't compile. So a list of holidays has to be wrapped in a Calendar or in a record of the user's own.

The owner has already accepted these three, which behave as README.md says:
- Two graphs made with the same time and number aren't told apart. Setting one's input through the other silently overwrote the other's own.
- A StandIn that drops the fraction of a second made a deadline read as reached 900 ms early.
- Once a flag is overdue there's no wake time, so a program that's asleep doesn't learn that the clock was set back. Its next refresh is right.
