# Reviews

## 2027-01-07, at 2ac55f6
**No bug found.**

### What was tried
All of it ran through a separate program that imports the package.
- **Zones and calendars.** Random calendars in every zone of lib/tzdata, around its clock changes, with the clock jumping both ways. At 70,720 times, the answers, expiries, deadlines and working times agreed with a separate model on Python's zoneinfo.
- **The ends of time.** Five calendars in every zone, at the ends of the years 0 to 9999 and at the first and last Moments. None panicked or spun, and no refresh took over 30 ms.
- **Graphs whose reads turn around,** so that A reads B at one time and B reads A at another. In 5 million random edits, reads, refreshes and switches among watched, quiet and helper, no value was stale, no change was slept through, and no cycle was wrongly found.
- **Odd values,** such as none in a field with a default, empty records, -0.0, a reordered Set and a 50 MB Text. Each read back and had its change reported, or else didn't compile.
- **Size and ties.** 400,000 values that expire at once took about four times as long as 100,000. Idle quiet values didn't slow a refresh. A chain of 100,000 helpers also fits in a task's stack.
- **The ticket's board,** built as README.md advises. Its 200 ages took 2,411 refreshes in a week, and none fell more than a minute behind.

### For the owner to decide
None of these is counted as a bug, but each could hurt a user.
1. **A quiet value that changes and changes back between two refreshes isn't reported.** Make a quiet sign that's true from 00:01 to 00:02, and refresh at 00:00 and 00:03. Nothing is listed. That's right for a label, but a program that counts or logs openings loses one, and rule 11 in NOTES.md can be read as promising it. README.md called it proved that a value is reported "even if it changed back", which holds only if it was computed in between.
2. **A watched flag that reads a quiet age brings its wakeups back.** A flag for `age >= 60` woke the program 60 times before it turned true, and each minute after that. README.md warns of this, and rule 1 needs it, but the ticket says that a quiet value never wakes you.
3. **A quiet value is run even if its only reader's branch isn't taken.** A helper for `100 / n`, read only while `n` isn't 0, panics at the next refresh once it's made quiet with `n` at 0. README.md warns of this too.
4. **A very long chain of watched values can overflow the stack in a refresh.** 150,000 of them, each reading the next one made, panic. A million that each read the one before are fine, until a watched value that was made first reads the last. README.md gives this limit only for helpers, and for a `get` before a refresh.
5. **The package's smaller types can't be values by themselves.** An input of `List<SpecialDate>`, `Weekday` or `Rounding` doesn't compile. So a list of holidays has to be wrapped in a Calendar or in a record of the user's own.

The owner has already accepted these three, which behave as README.md says:
- Two graphs made with the same time and number aren't told apart. Setting one's input through the other silently overwrote the other's own.
- A StandIn that drops the fraction of a second made a deadline read as reached 900 ms early.
- Once a flag is overdue there's no wake time, so a program that's asleep doesn't learn that the clock was set back. Its next refresh is right.

## 2027-01-07, at ba4d232
**No bug found.** This review looked where the one above didn't.

### What was tried
- **Zones that aren't in lib/tzdata.** Nine TZ strings, with negative and half-hour daylight saving and changes at hours -1, 24 and 26. Over two years, every change of `today`, `is_open`, `is_working` and `working_since` matched a model on the C library's clock.
- **Extreme arguments together.** Each kind of reading, with units from 1 µs to the longest Duration, odd TZ strings, and `Zone.from_changes` with offsets of a week, also beyond the years 0 to 9999. In 96,000 refreshes, nothing panicked or differed from a fresh graph. No wakeup was late, and none was early, except that `is_open` and `today` may be.
- **Other hosts.** The package's tests pass as JavaScript and as Wasm, apart from those that Stet can't run there. A label ticks in a web page's task. Several cores shared one locked graph for 200,000 steps, with every answer right.
- **A user's path.** README.md's countdown runs on the real clock and passes `stet release` in a new project. The demo copes with zero, negative and malformed durations.
- **Long use.** Five million labels came and went, 1,000 at a time, and memory stayed at 14 MB. Nothing was quadratic in scrolling through 200,000 labels, toggling a branch over them, or editing an input that they all read or used to.
- **Ways to lose part of a value, or to read one unrecorded.** The compiler refuses a `skip` inside `json.AsText`, an optional of an optional behind `Frozen` or `distinct`, and a shared value as a computation's argument. A `json.Tree` and a Map keyed by cells read back.

### For the owner to decide
None of these is counted as a bug, since each follows from what README.md says or from how Stet works. But each could hurt a user.
1. **Labels that each read one row of a list take quadratic time.** Make an `Input<List<Text>>` of n rows, and n values that each return `now.get(rows)[i]`. The first refresh took 44 ms for 2,000 rows, 9 s for 20,000 and 95 s for 60,000. README.md says that each `get` decodes a copy, but not that a large table needs an input for each row.
2. **The count of tasks that README.md suggests costs all of its tasks at every wakeup.** Count an `Input<List<Derived<Bool>>>` of overdue flags that each turn at their own moment. A wakeup that changes one flag took about 1 ms with 10,000 of them, and 30 ms with 100,000. README.md's "about 1 µs" is only for labels that nothing adds up.
3. **In JavaScript and Wasm, a chain of under 1,000 helpers overflows the stack.** With each adding one to the last, 900 panic under `stet test --js`, and 700 under `--wasm`. A running balance down a list could be that long. README.md gives only the native figure, 100,000.
4. **One computation's panic ends a whole program that shares its graph.** Put a graph behind a `locked port`, and have one caller set an input to 0 under a value for `100 / n`. The process exits with 101, even inside `tasks.isolated`. README.md says that a Graph can't go in shared_state, but not what that costs a server.
5. **A web page can't keep a Graph in a `var`,** since it's unique, nor in a provider for the whole page. It works as a local in a task, where handlers can't reach it directly. README.md doesn't mention pages.
