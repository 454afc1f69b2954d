// What a computation is given: the only way for it to read the time and other values.
//
// A computation can call the Reader's `pub` methods, but can't name this module. So what only the
// graph may do is a plain function here, and never a method.

import bytes { Anywhere, Bytes }
import time { Date }
import zone { Zone }
import ./cells { Cell, Id }
import ./comparisons
import ./intervals { Rounding, rounds_to }
import ./local_time { Hours, is_in_calendar, is_open_at }
import ./nodes { Nodes, Trace }
import ./span { Reading }
import ./windows { Window }

// It's unique because a copy would let a computation make readings that nobody recorded.
pub unique type Reader {
  time: Moment,
  nodes: Nodes,
  run: Trace,  // What the innermost running computation has depended on so far.
}

pub fn new(time: Moment) -> Reader { Reader { time, nodes: Nodes.new(), run: Trace {} } }

pub fn move_to(edit reader: Reader, time: Moment) { reader.time = time }
pub fn nodes_of(reader: Reader) -> edit Nodes { reader.nodes }

// Returns an input or a derived value, and makes the computation depend on it.
pub fn Reader.get<T: Bytes<Anywhere> + Owned, Kind>(edit self, cell: Cell<T, Kind>) -> T {
  value = get_unrecorded(edit self, cell)
  @run.reads[cell.id] = @nodes.at(cell.id).version
  value
}

// Whether the time is `moment` or later.
pub fn Reader.has_reached(edit self, moment: Moment) -> Bool {
  claim result == (@time >= moment)
  claim every time: Moment {
    if @run.span.has(time) { result == (time >= moment) }
  }

  @record(comparisons.has_reached(@time, moment))
}

// Whether the time is earlier than `moment`.
pub fn Reader.is_before(edit self, moment: Moment) -> Bool {
  claim result == (@time < moment)
  claim every time: Moment {
    if @run.span.has(time) { result == (time < moment) }
  }

  not @has_reached(moment)
}

// Whether the time is later than `moment`.
pub fn Reader.is_after(edit self, moment: Moment) -> Bool {
  claim result == (@time > moment)
  claim every time: Moment {
    if @run.span.has(time) { result == (time > moment) }
  }

  @record(comparisons.is_after(@time, moment))
}

// Returns how many units have passed since `start`, which is negative if it's still to come.
pub fn Reader.since(edit self, start: Moment, unit: Duration, rounding: Rounding = :down) -> Int {
  require unit > 0s
  claim every time: Moment {
    if time == @time or @run.span.has(time) {
      rounds_to(time.micros() - start.micros(), unit.micros(), rounding, result)
    }
  }

  @record(intervals.since(@time, start, unit, rounding))
}

// Returns how many units are left until `end`, which is negative if it has passed. It rounds up by
// default, so that a countdown shows zero only once the time has come.
pub fn Reader.until(edit self, end: Moment, unit: Duration, rounding: Rounding = :up) -> Int {
  require unit > 0s
  claim every time: Moment {
    if time == @time or @run.span.has(time) {
      rounds_to(end.micros() - time.micros(), unit.micros(), rounding, result)
    }
  }

  @record(intervals.until(@time, end, unit, rounding))
}

// Whether a repeating window is open.
pub fn Reader.is_in(edit self, window: Window) -> Bool {
  claim every time: Moment {
    if time == @time or @run.span.has(time) { result == window.is_open_at(time.micros()) }
  }

  @record(windows.is_in(@time, window))
}

// Whether the wall clock in `place` is within any of the hours.
pub fn Reader.is_open(edit self, schedule: [Hours], place: Zone) -> Bool {
  claim every time: Moment {
    if time == @time or @run.span.has(time) { result == is_open_at(time, schedule, place) }
  }

  @record(local_time.is_open(@time, schedule, place))
}

// Returns the date in `place`. Like `Zone.to_local`, it stops at the ends of the years 0 to 9999.
pub fn Reader.today(edit self, place: Zone) -> Date {
  claim result == place.to_local(@time).date
  claim every time: Moment {
    if @run.span.has(time) and is_in_calendar(time) and is_in_calendar(@time) {
      result == place.to_local(time).date
    }
  }

  @record(local_time.today(@time, place))
}

// Limits the running computation to the time for which a reading holds, and returns its answer.
fn Reader.record<T: Owned>(edit self, take reading: Reading<T>) -> T {
  claim every time: Moment {
    @run.span.has(time) == ((old @run.span).has(time) and (old reading.span).has(time))
  }

  @run.span = @run.span.intersection(reading.span)
  reading.answer
}

pub fn get_unrecorded<T: Bytes<Anywhere> + Owned, Kind>(
  edit reader: Reader,
  cell: Cell<T, Kind>,
) -> T {
  update(edit reader, cell.id)
  bytes.try_decode<T>(reader.nodes.at(cell.id).value) else panic("the cell is from another graph")
}

// Makes a node current, and runs its computation only if something that it depended on has changed.
// allow(may-not-terminate): Each level holds a different node's formula, and a cycle panics.
pub fn update(edit reader: Reader, id: Id) {
  if reader.nodes.is_current(id, reader.time) { return }

  formula = reader.nodes.begin_update(id)
  if not would_repeat(edit reader, id) {
    outer = replace(edit reader.run, Trace {})
    value = formula(edit reader)
    reader.nodes.record_run(id, value, replace(edit reader.run, outer))
  }

  reader.nodes.finish_update(id, formula)
}

// Whether a node's last run would get all the same answers now. The order matters: after the first
// difference, the later reads may be in a branch that's no longer taken, and mustn't be computed.
fn would_repeat(edit reader: Reader, id: Id) -> Bool {
  run = reader.nodes.at(id).last_run else return false
  if not run.span.has(reader.time) { return false }
  for position in 0..run.reads.size {
    (source, version) = reader.nodes.at(id).read_at(position)
    if not reader.nodes.has(source) { return false }
    update(edit reader, source)
    if reader.nodes.at(source).version != version { return false }
  }

  true
}
