// Questions about calendars. Most are of a help desk in Berlin in 2027, when the clocks go forward
// on 28 March and back on 31 October.

import expiry { Calendar, Derived, Graph, Input, Reader, Rounding, Update }
import zone { Zone }
import ./panics { panic_of }
import ./samples {
  always_open, early_sundays, friday, named, never_open, night_shift, nine_to_five, office,
  overlapping, special, utc,
}

fn berlin() -> Zone { named("Europe/Berlin") }

// Takes a time on Berlin's wall clock in 2027, such as "03-25T10:30".
fn local(text: Str) -> Moment {
  parsed = zone.parse_iso8601("2027-{text}") else panic("it isn't a time")
  :unique(moment) = parsed.moment_in(berlin()) else panic("the clocks don't show it just once")
  moment
}

fn raised() -> Moment { local("03-25T10:30") }

test "working time leaves out holidays, and is negative the other way" {
  expect office().working_time(berlin(), raised(), local("03-30T15:30")) == 8h
  expect office().working_time(berlin(), local("03-30T15:30"), raised()) == -8h
  expect office().working_time(berlin(), raised(), raised()) == 0s
}

test "working time is the real time that passes, whatever the clocks do" {
  expect night_shift().working_time(berlin(), local("03-27T12:00"), local("03-28T12:00")) == 7h
  expect night_shift().working_time(berlin(), local("10-30T12:00"), local("10-31T12:00")) == 9h
  expect early_sundays().working_time(berlin(), local("10-30T12:00"), local("10-31T12:00")) == 2h
}

test "hours that overlap or touch are worked once" {
  expect overlapping().working_time(berlin(), local("01-15T00:00"), local("01-16T00:00")) == 9h
}

test "a deadline is the earliest moment by which the time has been worked" {
  expect office().deadline(berlin(), raised(), 8h) == local("03-30T15:30")
  expect office().deadline(berlin(), raised(), 90m) == local("03-25T12:00")
  expect office().deadline(berlin(), raised(), 90m + 1us) == local("03-30T09:00") + 1us
  expect office().deadline(berlin(), local("03-27T12:00"), 0s) == local("03-27T12:00")
  expect office().deadline(berlin(), local("03-27T12:00"), 1h) == local("03-30T10:00")
}

test "there's no deadline if there will never be enough time" {
  expect never_open().deadline(berlin(), local("01-15T12:00"), 1s) is none
  expect never_open().deadline(berlin(), local("01-15T12:00"), 0s) == local("01-15T12:00")

  once = Calendar { weekly: [], special_dates: [special("9000-07-01", "09:00-10:00")] }
  expect once.deadline(berlin(), raised(), 1h) == utc("9000-07-01T08:00")
  expect once.deadline(berlin(), raised(), 1h + 1us) is none

  skipped = Calendar { weekly: [], special_dates: [special("2027-03-28", "02:00-03:00")] }
  expect skipped.deadline(berlin(), raised(), 1us) is none
}

fn plain_units(edit now: Reader, unit: Duration) -> Int { now.since(raised(), unit) }

fn refusal_of(take compute: fn(edit Reader) -> Int) -> Text {
  panic_of(() => {
    var graph = Graph.new(raised())
    _ = graph.get(graph.derive(compute))
  })
}

test "a negative amount is refused, as a unit of zero is" {
  refusal = panic_of(() => { _ = office().deadline(berlin(), raised(), -1us) })
  expect refusal != "no panic" and refusal == refusal_of(plain_units(_, 0s))
}

fn is_open(edit now: Reader, calendar: Calendar) -> Bool { now.is_working(calendar, berlin()) }

fn next_change(edit now: Reader, calendar: Calendar) -> Moment? {
  now.next_change(calendar, berlin())
}

// A graph that watches whether a calendar is open, and its next change.
type Sign { graph: Graph, is_open: Derived<Bool>, change: Derived<Moment?> }

fn Sign.new(calendar: Calendar) -> Sign {
  var graph = Graph.new(raised())
  open = graph.derive(is_open(_, calendar))
  change = graph.derive(next_change(_, calendar))
  Sign { graph, is_open: open, change }
}

// Returns both answers, and checks that each expires at the next change, which is the wake time.
fn Sign.show(edit self, now: Moment) -> (Bool, Moment?) {
  wake = @graph.refresh(now).wake
  change = @graph.get(@change)
  expect wake == change and @graph.expiry(@is_open) == change and @graph.expiry(@change) == change
  (@graph.get(@is_open), change)
}

test "the office's sign sleeps through holidays and a change of the clocks" {
  var sign = Sign.new(office())
  expect sign.show(local("03-25T11:00")) == (true, local("03-25T12:00"))
  expect sign.show(local("03-25T12:00")) == (false, utc("2027-03-30T07:00"))
  expect sign.show(local("04-02T17:00")) == (false, local("04-03T10:00"))
  expect sign.show(local("03-25T11:00")) == (true, local("03-25T12:00"))
}

test "a night shift runs into its holiday, and doesn't begin on it" {
  var sign = Sign.new(night_shift())
  expect sign.show(local("03-26T03:00")) == (true, local("03-26T06:00"))
  expect sign.show(local("03-26T06:00")) == (false, local("03-27T22:00"))
}

test "hours that the clocks repeat open twice" {
  var sign = Sign.new(early_sundays())
  expect sign.show(local("10-30T12:00")) == (false, utc("2027-10-30T23:00"))
  expect sign.show(utc("2027-10-30T23:00")) == (true, utc("2027-10-31T00:30"))
  expect sign.show(utc("2027-10-31T00:30")) == (false, utc("2027-10-31T01:00"))
  expect sign.show(utc("2027-10-31T01:00")) == (true, utc("2027-10-31T01:30"))
}

fn sign_at(calendar: Calendar, now: Moment) -> (Bool, Moment?) {
  var sign = Sign.new(calendar)
  sign.show(now)
}

test "neither midnight nor a join between hours is a change" {
  now = local("01-15T12:00")
  christmas = Calendar { ..always_open(), special_dates: [special("2030-12-25")] }
  expect sign_at(always_open(), now) == (true, none)
  expect sign_at(christmas, now) == (true, utc("2030-12-24T23:00"))
  expect sign_at(overlapping(), now) == (true, local("01-15T18:00"))
  expect sign_at(never_open(), now) == (false, none)
}

fn never_shuts_by_hours(edit now: Reader) -> Bool {
  now.is_open(always_open().weekly, Zone.new_utc())
}

fn never_shuts_by_calendar(edit now: Reader) -> Bool {
  now.is_working(always_open(), Zone.new_utc())
}

test "a shop that never closes wakes each midnight for `is_open`, and never for `is_working`" {
  now = friday("12:00")
  var graph = Graph.new(now)
  sign = graph.derive(never_shuts_by_hours)
  expect graph.refresh(now).wake == utc("2027-03-27T00:00") and graph.get(sign)
  expect graph.refresh(utc("2027-03-27T00:00"))
    == Update { changed: Set(), wake: utc("2027-03-28T00:00") }

  var other = Graph.new(now)
  other_sign = other.derive(never_shuts_by_calendar)
  expect other.refresh(now).wake is none and other.get(other_sign)
}

test "hours that the clocks skip neither open nor close" {
  skipped = Calendar { weekly: [], special_dates: [special("2027-03-28", "02:00-03:00")] }
  expect sign_at(skipped, raised()) == (false, none)
  gap = Calendar {
    ..always_open(),
    special_dates: [special("2027-03-28", "00:00-02:00 03:00-00:00")],
  }

  expect sign_at(gap, raised()) == (true, none)
}

fn spent(edit now: Reader, unit: Duration) -> Int {
  now.working_since(office(), berlin(), raised(), unit)
}

fn spent_rounded(edit now: Reader, unit: Duration, rounding: Rounding) -> Int {
  now.working_since(office(), berlin(), raised(), unit, rounding)
}

fn left(edit now: Reader, unit: Duration) -> Int {
  now.working_until(office(), berlin(), local("03-30T15:30"), unit)
}

// A graph that watches one count.
type Timer { graph: Graph, count: Derived<Int> }

fn Timer.new(take compute: fn(edit Reader) -> Int) -> Timer {
  var graph = Graph.new(raised())
  count = graph.derive(compute)
  Timer { graph, count }
}

// Returns the count and the wake time.
fn Timer.show(edit self, now: Str) -> (Int, Moment?) {
  wake = @graph.refresh(local(now)).wake
  (@graph.get(@count), wake)
}

test "working time since a moment stands still while the office is closed" {
  var hours = Timer.new(spent(_, 1h))
  expect hours.show("03-25T11:45") == (1, local("03-30T09:30"))
  expect hours.show("03-24T16:00") == (-3, local("03-24T16:30"))

  var minutes_up = Timer.new(spent_rounded(_, 1m, :up))
  expect minutes_up.show("03-25T12:00") == (90, local("03-30T09:00") + 1us)

  var nearest_hours = Timer.new(spent_rounded(_, 1h, :nearest))
  expect nearest_hours.show("03-25T12:00") == (2, local("03-30T10:00"))
}

test "a countdown of working time stands still too, and goes on below zero" {
  var minutes = Timer.new(left(_, 1m))
  expect minutes.show("03-25T11:59") == (391, local("03-25T12:00"))
  expect minutes.show("03-25T12:00") == (390, local("03-30T09:01"))
  expect minutes.show("03-30T15:30") == (0, local("03-30T15:31"))
  expect minutes.show("03-31T10:00") == (-150, local("03-31T10:01"))
}

fn hours_until_monday(edit now: Reader, rounding: Rounding) -> Int {
  now.working_until(nine_to_five(), Zone.new_utc(), utc("2027-03-29T11:00"), 1h, rounding)
}

// Returns the count and the wake time, when 2 hours and 20 minutes are left.
fn countdown_on_friday(rounding: Rounding) -> (Int, Moment?) {
  var graph = Graph.new(friday("16:40"))
  label = graph.derive(hours_until_monday(_, rounding))
  wake = graph.refresh(friday("16:40")).wake
  (graph.get(label), wake)
}

test "a countdown's rounding decides whether it turns before the weekend or after" {
  expect countdown_on_friday(:up) == (3, friday("17:00"))
  expect countdown_on_friday(:down) == (2, utc("2027-03-29T09:00") + 1us)
  expect countdown_on_friday(:nearest) == (2, utc("2027-03-29T09:30") + 1us)
}

fn seconds_never_worked(edit now: Reader, start: Moment) -> Int {
  now.working_since(never_open(), berlin(), start, 1s)
}

test "a timer on a calendar with no hours never wakes" (start: Moment) {
  var seconds = Timer.new(seconds_never_worked(_, start))
  expect seconds.show("01-15T12:00") == (0, none)
}

test "a unit of working time has to be positive" {
  unit = each(0s, -1m)
  expect refusal_of(spent(_, unit)) == refusal_of(plain_units(_, unit))
  expect refusal_of(left(_, unit)) == refusal_of(plain_units(_, unit))
}

fn is_desk_open(edit now: Reader, desk: Input<Calendar>) -> Bool {
  now.is_working(now.get(desk), berlin())
}

fn desk_change(edit now: Reader, desk: Input<Calendar>) -> Moment? {
  now.next_change(now.get(desk), berlin())
}

fn deadline(edit now: Reader, desk: Input<Calendar>) -> Moment? {
  now.get(desk).deadline(berlin(), raised(), 8h)
}

fn minutes_until_due(edit now: Reader, desk: Input<Calendar>, due: Derived<Moment?>) -> Int? {
  now.working_until(now.get(desk), berlin(), try now.get(due), 1m)
}

test "a holiday that's added changes just the answers that it reaches" {
  now = local("03-28T12:00")
  var graph = Graph.new(now), calendar = office()
  desk = graph.input(calendar)
  open = graph.derive(is_desk_open(_, desk))
  change = graph.derive(desk_change(_, desk))
  due = graph.derive(deadline(_, desk))
  minutes = graph.derive(minutes_until_due(_, desk, due))
  expect graph.refresh(now).wake == local("03-30T09:00")

  calendar.special_dates.push(special("2027-03-30"))
  graph.set(desk, calendar)
  update = graph.refresh(now)
  expect update.changed.keys() == [change.id, due.id] and update.wake == local("03-31T09:00")
  expect graph.get(change) == local("03-31T09:00") and graph.get(due) == local("03-31T15:30")
  expect not graph.get(open) and graph.get(minutes) == 390
  expect graph.expiry(due) is none
}

const earliest: Moment = Moment.epoch() - (1 << 59) * 1us
const latest: Moment = Moment.epoch() + (1 << 59) * 1us

test "the weekly hours go on beyond the years 0 to 9999" {
  expect always_open().working_time(berlin(), earliest, latest) == latest - earliest
  expect never_open().working_time(berlin(), earliest, latest) == 0s
  start = each(earliest, utc("0000-01-01T00:00") - 72h, utc("9999-12-29T00:00"), latest - 7 * 24h)
  expect office().working_time(berlin(), start, start + 7 * 24h) == 40h
}

test "a deadline can be as late as the last Moment" {
  expect office().deadline(berlin(), utc("9999-12-31T15:00"), 2h) == utc("9999-12-31T09:00") + 72h
  expect always_open().deadline(berlin(), earliest, latest - earliest) == latest
  expect always_open().deadline(berlin(), earliest + 1us, latest - earliest) is none
  expect office().deadline(berlin(), latest, 1us) is none
}

test "a calendar can change at the very ends of time" {
  now = each(earliest, utc("0000-01-01T00:00") - 1us, utc("9999-12-31T23:59") + 1m, latest)
  expect sign_at(always_open(), now) == (true, none) and sign_at(never_open(), now) == (false, none)

  last_night = Calendar { weekly: [], special_dates: [special("9999-12-31", "22:00-06:00")] }
  expect sign_at(last_night, utc("9999-12-31T23:00")) == (true, utc("9999-12-31T05:00") + 24h)
  expect sign_at(office(), latest).1 is none
}
