// Counts the time in the shifts that open on one date. Times here are in microseconds after that
// date's midnight on the wall clock, and a shift that runs overnight ends after `day_micros`.

import ./calendars { Shift }

pub const day_micros = 86_400_000_000

pub type Elapsed = Int where 0 <= it <= 2 * day_micros

// The part of a shift that no earlier one covers, and how much was covered before it.
type Stretch { start: Elapsed, end: Elapsed, open_before: Elapsed }

spec fn Stretch.open_after(self) -> Int { @open_before + @end - @start }

spec fn are_in_order(stretches: [Stretch]) -> Bool {
  (every i, stretch in stretches {
    stretch.start < stretch.end
      and stretch.open_before == if i == 0 { 0 } else { stretches[i - 1].open_after() }
  })
    and every i, stretch in stretches {
      every j in 0..i { stretches[j].end <= stretch.start }
    }
}

spec fn any_has(stretches: [Stretch], elapsed: Int) -> Bool {
  any stretch in stretches { stretch.start <= elapsed < stretch.end }
}

pub type Workday { stretches: List<Stretch>, end: Elapsed }
  claim are_in_order(@stretches)

  // What it covers of the next day has no gaps.
  claim every elapsed: Int {
    if elapsed >= day_micros { @covers(elapsed) == (elapsed < @end) }
  }

pub spec fn Workday.covers(self, elapsed: Int) -> Bool { any_has(@stretches, elapsed) }

fn start_of(shift: Shift) -> Elapsed { shift.opens.ms_since_midnight() * 1000 }

fn end_of(shift: Shift) -> Elapsed {
  closes = shift.closes.ms_since_midnight() * 1000
  if closes > start_of(shift) { closes } else { closes + day_micros }
}

pub fn Workday.new(shifts: [Shift]) -> Workday {
  claim every elapsed: Int {
    result.covers(elapsed) == any shift in shifts { shift.covers(elapsed) }
  }

  var stretches = List<Stretch>(), end = 0, total = 0
  sorted = shifts.sorted_by(shift => start_of(shift))
  spec var unbroken_from = 0
  for done, shift in sorted {
    invariant every stretch in stretches { stretch.end <= end }
    invariant total
      == if stretches.size == 0 { 0 } else { stretches[stretches.size - 1].open_after() }
    invariant every i in done..sorted.size { unbroken_from <= start_of(sorted[i]) }
    invariant every elapsed: Int {
      if unbroken_from <= elapsed < end { any_has(stretches, elapsed) }
    }

    invariant every elapsed: Int {
      any_has(stretches, elapsed) == any i in 0..done { sorted[i].covers(elapsed) }
    }

    if end_of(shift) <= end { continue }
    start = max(start_of(shift), end)
    stretches.push(Stretch { start, end: end_of(shift), open_before: total })
    end = end_of(shift)
    total += end - start
    spec unbroken_from = start_of(shift)
  }

  Workday { stretches, end }
}

// Returns how long it's open from its date's midnight until a time on that date. The workday before
// may run into it, and time that's in both counts once.
pub fn Workday.open_until(self, time_of_day: Elapsed, previous: Workday) -> Int {
  overrun = max(previous.end - day_micros, 0)
  if time_of_day <= overrun { return time_of_day }
  overrun + @open_before(time_of_day) - @open_before(overrun)
}

fn Workday.open_before(self, elapsed: Elapsed) -> Int {
  begun = @stretches.partition_point(stretch => stretch.start < elapsed)
  if begun == 0 { return 0 }
  last = @stretches[begun - 1]
  last.open_before + min(elapsed, last.end) - last.start
}

// `open_until` starts from zero, and gains one for each microsecond that's open.
pub proof fn open_until_counts(workday: Workday, time_of_day: Elapsed, previous: Workday) {
  require time_of_day < day_micros
  claim workday.open_until(0, previous) == 0
  claim workday.open_until(time_of_day + 1, previous)
    == workday.open_until(time_of_day, previous)
      + Int(workday.covers(time_of_day) or previous.covers(time_of_day + day_micros))
}
