// Counts the time in the shifts that open on one date. Times here are in microseconds after that
// date's midnight on the wall clock, and a shift that runs overnight ends after `day`.

import ./calendars { Shift }

pub const day = 86_400_000_000

type Elapsed = Int where 0 <= it <= 2 * day

// The part of a shift that no earlier one covers, and how much was covered before it.
type Stretch { start: Elapsed, end: Elapsed, open_before: Elapsed }

pub type Workday { stretches: List<Stretch> }

fn start_of(shift: Shift) -> Elapsed { shift.opens.ms_since_midnight() * 1000 }

fn end_of(shift: Shift) -> Elapsed {
  closes = shift.closes.ms_since_midnight() * 1000
  if closes > start_of(shift) { closes } else { closes + day }
}

pub fn Workday.new(shifts: [Shift]) -> Workday {
  var stretches = List<Stretch>(), covered_until = 0, total = 0
  for shift in shifts.sorted_by(shift => start_of(shift)) {
    if end_of(shift) <= covered_until { continue }
    start = max(start_of(shift), covered_until)
    stretches.push(Stretch { start, end: end_of(shift), open_before: total })
    covered_until = end_of(shift)
    total += covered_until - start
  }

  Workday { stretches }
}

// Returns how long it's open from its date's midnight until a time on that date. The workday before
// may run into it, and time that's in both counts once.
pub fn Workday.open_until(self, time_of_day: Int, previous: Workday) -> Int {
  overrun = previous.overrun()
  if time_of_day <= overrun { return time_of_day }
  overrun + @open_before(time_of_day) - @open_before(overrun)
}

// Returns how far its shifts run into the next day.
fn Workday.overrun(self) -> Int {
  last = @stretches.last() else return 0
  max(last.end - day, 0)
}

fn Workday.open_before(self, elapsed: Int) -> Int {
  begun = @stretches.partition_point(stretch => stretch.start < elapsed)
  if begun == 0 { return 0 }
  last = @stretches[begun - 1]
  last.open_before + min(elapsed, last.end) - last.start
}
