// What a computation is given: the only way for it to read the time and other values. This file
// has the questions that it may ask, and recompute.stet decides when to run it.
//
// A computation can call the Reader's `pub` methods, but can't name this module. So what only the
// graph may do is a plain function here, and never a method.

part recompute

import bytes { Anywhere, Bytes }
import time { Date }
import zone { Zone }
import ./calendars { Calendar }
import ./cells { Cell, Id, Origin }
import ./comparisons
import ./intervals { Rounding, rounds_to }
import ./local_time { Hours, is_in_years_0_to_9999, is_within_hours }
import ./nodes { Formula, Nodes, Trace, follows_through, still_follows, still_holds }
import ./roster { Roster }
import ./span { Reading }
import ./windows { Window }
import ./working_time

// It's unique because a copy would let a computation make readings that nobody recorded.
pub unique type Reader {
  origin: Origin,
  time: Moment,
  nodes: Nodes,
  run: Trace,  // What the innermost running computation has depended on so far.

  // Whether each computation so far has left a Reader that follows from the one it was given. A
  // proof knows nothing of a user's code, so claims have to suppose this. It's true because a
  // computation can only call the methods, and each of those keeps to it.
  is_intact: ProofOnly<Bool> = proof_only(true),
}
  claim every pub method {
    if @is_intact { @follows(old self) }
  }

pub fn new(origin: Origin) -> Reader {
  Reader { origin, time: origin.made, nodes: Nodes.new(), run: Trace {} }
}

pub fn move_to(edit reader: Reader, time: Moment) { reader.time = time }
pub fn origin_of(reader: Reader) -> Origin { reader.origin }
pub fn nodes_of(reader: Reader) -> edit Nodes { reader.nodes }

// Returns a cell's id, and panics if the cell is a stranger. A twin's cell passes (see `Origin`).
pub fn own_id<T, Kind>(reader: Reader, cell: Cell<T, Kind>) -> Id {
  if cell.origin != reader.origin { panic("the cell is from another graph") }
  cell.id
}

// Returns an input or a derived value, and makes the computation depend on it.
pub fn Reader.get<T: Bytes<Anywhere> + Owned, Kind>(edit self, cell: Cell<T, Kind>) -> T {
  claim cell.origin == old @origin
  claim @run.reads.get(cell.id) is some(version)
    and if @is_intact { @nodes.has_current(cell.id, version, @time) } else { true }
  claim identical(some(result), bytes.try_decode<T>(@nodes.at(cell.id).value))

  value = get_unrecorded(edit self, cell)
  @run.reads[cell.id] = @nodes.at(cell.id).version
  value
}

// Whether the time is `moment` or later.
pub fn Reader.has_reached(edit self, moment: Moment) -> Bool {
  claim result == (@time >= moment)
  claim every time: Moment {
    if @run.span.has(time) { result == (time >= moment) }
  }

  @record(comparisons.has_reached(@time, moment))
}

// Whether the time is earlier than `moment`.
pub fn Reader.is_before(edit self, moment: Moment) -> Bool {
  claim result == (@time < moment)
  claim every time: Moment {
    if @run.span.has(time) { result == (time < moment) }
  }

  not @has_reached(moment)
}

// Whether the time is later than `moment`.
pub fn Reader.is_after(edit self, moment: Moment) -> Bool {
  claim result == (@time > moment)
  claim every time: Moment {
    if @run.span.has(time) { result == (time > moment) }
  }

  @record(comparisons.is_after(@time, moment))
}

// Returns how many units have passed since `start`, which is negative if it's still to come.
pub fn Reader.since(edit self, start: Moment, unit: Duration, rounding: Rounding = :down) -> Int {
  require unit > 0s
  claim every time: Moment {
    if time == @time or @run.span.has(time) {
      rounds_to(time.micros() - start.micros(), unit.micros(), rounding, result)
    }
  }

  @record(intervals.since(@time, start, unit, rounding))
}

// Returns how many units are left until `end`, which is negative if it has passed. It rounds up by
// default, so that a countdown shows zero only once the time has come.
pub fn Reader.until(edit self, end: Moment, unit: Duration, rounding: Rounding = :up) -> Int {
  require unit > 0s
  claim every time: Moment {
    if time == @time or @run.span.has(time) {
      rounds_to(end.micros() - time.micros(), unit.micros(), rounding, result)
    }
  }

  @record(intervals.until(@time, end, unit, rounding))
}

// Whether a repeating window is open.
pub fn Reader.is_in(edit self, window: Window) -> Bool {
  claim every time: Moment {
    if time == @time or @run.span.has(time) { result == window.is_open_at(time.micros()) }
  }

  @record(windows.is_in(@time, window))
}

// Whether the wall clock in `place` is within any of the hours.
pub fn Reader.is_open(edit self, schedule: [Hours], place: Zone) -> Bool {
  claim every time: Moment {
    if time == @time or @run.span.has(time) { result == is_within_hours(time, schedule, place) }
  }

  @record(local_time.is_open(@time, schedule, place))
}

// Returns the date in `place`. Like `Zone.to_local`, it stops at the ends of the years 0 to 9999.
pub fn Reader.today(edit self, place: Zone) -> Date {
  claim result == place.to_local(@time).date
  claim every time: Moment {
    if @run.span.has(time) and is_in_years_0_to_9999(time) and is_in_years_0_to_9999(@time) {
      result == place.to_local(time).date
    }
  }

  @record(local_time.today(@time, place))
}

// Whether a calendar is open.
pub fn Reader.is_working(edit self, calendar: Calendar, place: Zone) -> Bool {
  claim every time: Moment {
    if time == @time or @run.span.has(time) { result == calendar.is_open_at(place, time) }
  }

  @record(working_time.is_open(@time, Roster.new(calendar), place))
}

// Returns the first later moment at which a calendar closes, if it's open, or opens, if it's
// closed. It's none if that never happens.
pub fn Reader.next_change(edit self, calendar: Calendar, place: Zone) -> Moment? {
  claim every time: Moment {
    if time == @time or @run.span.has(time) { calendar.changes_next(place, time, result) }
  }

  @record(working_time.next_change(@time, Roster.new(calendar), place))
}

// Like `since`, but counts only the time for which a calendar is open.
pub fn Reader.working_since(
  edit self,
  calendar: Calendar,
  place: Zone,
  start: Moment,
  unit: Duration,
  rounding: Rounding = :down,
) -> Int {
  require unit > 0s
  claim every time: Moment {
    if time == @time or @run.span.has(time) {
      rounds_to(calendar.worked(place, start, time), unit.micros(), rounding, result)
    }
  }

  @record(working_time.since(@time, start, unit, rounding, Roster.new(calendar), place))
}

// Like `until`, but counts only the time for which a calendar is open.
pub fn Reader.working_until(
  edit self,
  calendar: Calendar,
  place: Zone,
  end: Moment,
  unit: Duration,
  rounding: Rounding = :up,
) -> Int {
  require unit > 0s
  claim every time: Moment {
    if time == @time or @run.span.has(time) {
      rounds_to(calendar.worked(place, time, end), unit.micros(), rounding, result)
    }
  }

  @record(working_time.until(@time, end, unit, rounding, Roster.new(calendar), place))
}

// Limits the running computation to the time for which a reading holds, and returns its answer.
fn Reader.record<T: Owned>(edit self, take reading: Reading<T>) -> T {
  claim every time: Moment {
    @run.span.has(time) == ((old @run.span).has(time) and (old reading.span).has(time))
  }

  @run.span = @run.span.intersection(reading.span)
  reading.answer
}

// The terms that the claims use.

pub spec fn is_intact(reader: Reader) -> Bool { reader.is_intact }
pub spec fn time_of(reader: Reader) -> Moment { reader.time }

// Whether a Reader has done nothing since `before` but bring nodes up to date, and add readings and
// reads that hold now to its record.
pub spec fn Reader.follows(self, before: Reader) -> Bool {
  before.is_intact
    and @origin == before.origin
    and @time == before.time
    and @nodes.follows(before.nodes, @time, none)
    and before.run.span.covers(@run.span)
    and @run.span.has(@time) == before.run.span.has(@time)
    and (every id, _ in before.run.reads { @run.reads.has(id) })
    and (every id, version in @run.reads {
      before.run.reads.get(id) == version or @nodes.has_current(id, version, @time)
    })
}

// Each method leaves a Reader that follows, and so does a computation that calls any number of
// them.
pub proof fn any_calls_follow(first: Reader, middle: Reader, last: Reader) {
  claim if first.is_intact { first.follows(first) }
  claim if middle.follows(first) and last.follows(middle) { last.follows(first) }
}

// Whether all that `before` has recorded still holds for `after`, which is when a graph would keep
// the computation's result.
pub spec fn would_keep(before: Reader, after: Reader) -> Bool {
  after.origin == before.origin
    and before.run.span.has(after.time)
    and every id, _ in before.run.reads {
      after.nodes.by_id.get(id)?.value == before.nodes.by_id.get(id)?.value
    }
}
