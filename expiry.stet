// Derived values that depend on the clock and know the next moment at which they could change, so
// that a program can sleep instead of polling.

pub module

import bytes { Anywhere, Bytes }
import format
import ./calendars
import ./cells { Origin }
import ./intervals
import ./local_time
import ./nodes { Node }
import ./reader { is_intact, nodes_of, origin_of, own_id, time_of }
import ./tracker { Tracker }
import ./windows

pub type Reader = reader.Reader
pub type Rounding = intervals.Rounding
pub type Window = windows.Window
pub type Hours = local_time.Hours
pub type Weekday = local_time.Weekday
pub type Calendar = calendars.Calendar
pub type SpecialDate = calendars.SpecialDate
pub type Shift = calendars.Shift
pub type Id = cells.Id
pub type Stamp = cells.Stamp
pub type Cell<T, Kind> = cells.Cell<T, Kind>

// Monday to Friday.
pub const weekdays: List<Weekday> = local_time.weekdays

// A cell's Kind says where its value comes from, so that setting a derived value doesn't compile.
pub data Edited {}
pub data Computed {}

// A value that the program sets.
pub type Input<T> = Cell<T, Edited>

// A value that's computed from inputs, other derived values and the time.
pub type Derived<T> = Cell<T, Computed>

// Holds inputs and the values derived from them, as of the time that it was last given. It never
// reads a clock itself.
pub unique type Graph { reader: Reader, tracked: Tracker }
  // A watched or quiet value is left for the next refresh, or is current and as last reported.
  claim if is_intact(@reader) {
    every id, _ in @tracked.members {
      nodes_of(@reader).by_id.has(id)
        and (@tracked.pending.has(id) or is_settled(@reader, @tracked, id))
    }
  }

  // It stays the graph that it was made as.
  claim every pub method {
    if is_intact(@reader) { origin_of(@reader) == origin_of(old @reader) }
  }

  // Only a refresh moves the time, or takes a change as reported.
  claim every pub method except [refresh] {
    if is_intact(@reader) { time_of(@reader) == time_of(old @reader) }
  }
  claim every pub method except [refresh, unwatch, remove] {
    every id, was in old @tracked.members {
      @tracked.members.has(id) and @tracked.last_reported(id) == was.last_reported
    }
  }

  // A value is only watched or quiet if the program asks, and the next refresh is the first to
  // report it.
  claim every pub method except [derive, watch, make_quiet] {
    every id, _ in @tracked.members {
      (old @tracked.members).has(id) and @is_quiet(id) == (old self).is_quiet(id)
    }
  }
  claim every pub method except [refresh] {
    every id, member in @tracked.members {
      (old @tracked.members).has(id) or member.last_reported is none
    }
  }

  // A call that runs no computation leaves what the claims suppose as it was.
  claim every pub method except [get, expiry, refresh] {
    is_intact(@reader) == is_intact(old @reader)
  }

// What the claims suppose of computations: that they've only called their Reader's methods.
internal spec fn Graph.is_intact(self) -> Bool { is_intact(@reader) }

internal spec fn Graph.node(self, id: Id) -> Node? { nodes_of(@reader).by_id.get(id) }
internal spec fn Graph.is_quiet(self, id: Id) -> Bool { @tracked.is_quiet(id) }
internal spec fn Graph.is_watched(self, id: Id) -> Bool { @tracked.is_watched(id) }

internal spec fn Graph.has_made<T, Kind>(self, cell: Cell<T, Kind>) -> Bool {
  cell.origin == origin_of(@reader)
}

spec fn is_settled(now: Reader, tracked: Tracker, id: Id) -> Bool {
  nodes_of(now).by_id.get(id) is some(node)
    and not node.is_suspect
    and node.span.has(time_of(now))
    and tracked.span_of(id) == node.span
    and tracked.last_reported(id) == node.version
}

// What a refresh found.
pub data Update {
  // The watched and quiet values that have changed since the last refresh, or are newly made or
  // were helpers, oldest first.
  changed: Set<Id>,

  // No watched value changes before this, unless an input is edited. If it's none, none ever does.
  wake: Moment?,

  // Which graph was refreshed. `==` ignores it.
  stamp: Stamp = Stamp.of(none),
}

// Whether a value is among those that changed. One from another graph never is.
pub fn Update.has_changed<T>(self, value: Derived<T>) -> Bool {
  claim if @stamp.origin is some(origin) {
    result == (value.origin == origin and @changed.has(value.id))
  }

  if @stamp.origin is some(origin) and origin != value.origin { return false }
  @changed.has(value.id)
}

// Makes an empty graph. Its time and its number tell it from other graphs, so give different
// numbers to graphs that may be made at the same time.
pub fn Graph.new(now: Moment, number: Int = 0) -> Graph {
  claim result.is_intact() and time_of(result.reader) == now
  claim origin_of(result.reader) == Origin { made: now, number }

  Graph { reader: reader.new(Origin { made: now, number }), tracked: Tracker.new() }
}

// Values are kept encoded, so a skipped field would be read as its default, and its changes missed.
// This stops the build of a program that would keep such a value.
const refuse_skips<T: Bytes<Anywhere>>: () = {
  if format.features_of<T, bytes.Format<Anywhere>>.skips {
    format.refuse("A graph would lose this type's `skip` field. Use a type that has none.")
  }
}

pub fn Graph.input<T: Bytes<Anywhere> + Owned>(edit self, take value: T) -> Input<T> {
  claim @has_made(result) and @node(result.id)?.value == bytes.encode(value)

  refuse_skips<T>
  Input<T>.of(nodes_of(edit @reader).add_input(bytes.encode(value)), origin_of(@reader))
}

// Adds a derived value, and watches it. `compute` is a named function, with `_` for its Reader and
// any other arguments filled in, as in `is_overdue(_, deadline)`.
pub fn Graph.derive<T: Bytes<Anywhere> + Owned>(
  edit self,
  take compute: fn(edit Reader) -> T,
) -> Derived<T> {
  claim @has_made(result) and @is_watched(result.id)
  claim every other: Id { other == result.id or @tracked.keeps(old @tracked, other) }

  value = @helper(compute)
  @watch(value)
  value
}

// Adds a derived value that isn't watched. It's computed only when it's read, and causes wakeups
// only while a watched value reads it.
pub fn Graph.helper<T: Bytes<Anywhere> + Owned>(
  edit self,
  take compute: fn(edit Reader) -> T,
) -> Derived<T> {
  claim @has_made(result)

  refuse_skips<T>
  id = nodes_of(edit @reader).add_derived(compute_encoded<T>(_, compute))
  Derived<T>.of(id, origin_of(@reader))
}

fn compute_encoded<T: Bytes<Anywhere> + Owned>(
  edit now: Reader,
  compute: fn(edit Reader) -> T,
) -> List<u8> {
  bytes.encode(compute(edit now))
}

// Has each later refresh keep a value up to date, report its changes and wake for it.
pub fn Graph.watch<T>(edit self, value: Derived<T>) {
  require not @was_removed(value)
  claim (old self).has_made(value)
  claim @is_watched(value.id)
  claim every other: Id { other == value.id or @tracked.keeps(old @tracked, other) }

  @tracked.add(own_id(@reader, value), is_quiet: false)
}

// Has each later refresh keep a value up to date and report its changes, but not wake for it. Like
// a helper, it causes wakeups only while a watched value reads it.
pub fn Graph.make_quiet<T>(edit self, value: Derived<T>) {
  require not @was_removed(value)
  claim (old self).has_made(value)
  claim @is_quiet(value.id)
  claim every other: Id { other == value.id or @tracked.keeps(old @tracked, other) }

  @tracked.add(own_id(@reader, value), is_quiet: true)
}

// Turns a value into a helper, as when its label has scrolled out of sight.
pub fn Graph.unwatch<T>(edit self, value: Derived<T>) {
  claim (old self).has_made(value)
  claim not @is_watched(value.id) and not @is_quiet(value.id)
  claim every other: Id { other == value.id or @tracked.keeps(old @tracked, other) }

  @tracked.remove(own_id(@reader, value))
}

// Frees a cell, if it's still there. Reading it afterward panics, so before the next read or
// refresh, also remove the values that would read it, or edit them so that they don't.
pub fn Graph.remove<T, Kind>(edit self, cell: Cell<T, Kind>) {
  claim (old self).has_made(cell)
  claim @node(cell.id) is none and not @is_watched(cell.id) and not @is_quiet(cell.id)
  claim every other: Id {
    other == cell.id or @tracked.members.get(other) == (old @tracked.members).get(other)
  }

  id = own_id(@reader, cell)
  @tracked.remove(id)
  @tracked.reconsider(nodes_of(edit @reader).remove(id))
}

// Whether a cell is this graph's own, and hasn't been removed.
pub fn Graph.has<T, Kind>(self, cell: Cell<T, Kind>) -> Bool {
  claim result == (@has_made(cell) and @node(cell.id) is not none)

  cell.origin == origin_of(@reader) and nodes_of(@reader).has(cell.id)
}

// Whether a cell has this graph's origin, but isn't in it. It's false of a stranger, which is left
// for `own_id` to refuse, since a broken `require` wouldn't say why.
fn Graph.was_removed<T, Kind>(self, cell: Cell<T, Kind>) -> Bool {
  cell.origin == origin_of(@reader) and not @has(cell)
}

// Edits an input. Setting it to the value that it has does nothing. Otherwise the last wake time no
// longer applies, so refresh before you sleep.
pub fn Graph.set<T: Bytes<Anywhere> + Owned>(edit self, input: Input<T>, take value: T) {
  claim (old self).has_made(input)
  claim @node(input.id)?.value == bytes.encode(value)

  id = own_id(@reader, input)
  @tracked.reconsider(nodes_of(edit @reader).set(id, bytes.encode(value)))
}

// Returns a value as of the graph's time and its latest edits.
pub fn Graph.get<T: Bytes<Anywhere> + Owned, Kind>(edit self, cell: Cell<T, Kind>) -> T {
  claim (old self).has_made(cell)
  claim if @is_intact() { @reader.has_current(cell.id) }
  claim identical(some(result), bytes.try_decode<T>(nodes_of(@reader).at(cell.id).value))

  reader.get_unrecorded(edit @reader, cell)
}

// Returns the next moment at which a value could change without an edit, or none if it never can.
pub fn Graph.expiry<T>(edit self, value: Derived<T>) -> Moment? {
  claim (old self).has_made(value)
  claim if @is_intact() { @reader.has_current(value.id) }
  claim @node(value.id) is some(node) and result == node.span.expiry()

  reader.update(edit @reader, own_id(@reader, value))
  nodes_of(@reader).at(value.id).span.expiry()
}

// Moves the graph to a time, which may be earlier than the last or the same, and brings the watched
// and quiet values up to date. It looks only at those that have expired or that an edit may have
// affected.
pub fn Graph.refresh(edit self, now: Moment) -> ignorable Update {
  claim if @is_intact() { (old self).is_intact() and time_of(@reader) == now }
  claim result.stamp.origin == origin_of(@reader)
  claim every id: Id {
    @is_watched(id) == (old self).is_watched(id) and @is_quiet(id) == (old self).is_quiet(id)
  }

  // Each watched or quiet value is current, and a watched one stays so until the wake time.
  claim if @is_intact() {
    every id, _ in @tracked.members {
      @node(id) is some(node)
        and not node.is_suspect
        and node.span.has(now)
        and if @is_watched(id) and node.span.expiry() is some(expiry) {
          result.wake is some(wake) and wake <= expiry
        } else {
          true
        }
    }
  }

  // The wake time is still to come, and a watched value expires then.
  claim if @is_intact() and result.wake is some(wake) {
    wake > now
      and any id, _ in @tracked.members { @is_watched(id) and @node(id)?.span.expiry() == wake }
  }

  // It reports the watched and quiet values that are new or have changed since the last refresh,
  // and no others.
  claim if @is_intact() {
    every id: Id {
      result.changed.has(id)
        == ((old @tracked.members).get(id) is some(was) and was.last_reported != @node(id)?.version)
    }
  }

  // A value that was already good for `now` is left alone.
  claim if @is_intact() { nodes_of(@reader).follows(nodes_of(old @reader), now, none) }
  claim @tracked.pending.is_empty()

  reader.move_to(edit @reader, now)

  // Starting with the oldest keeps a chain that was made in order from nesting, as README.md says.
  var changed = Set<Id>()
  due = @tracked.take_due(now)
  for done, id in due {
    invariant every other: Id {
      @tracked.members.get(other)?.is_quiet == (old @tracked.members).get(other)?.is_quiet
    }

    invariant if is_intact(@reader) {
      is_intact(old @reader)
        and origin_of(@reader) == origin_of(old @reader)
        and time_of(@reader) == now
        and nodes_of(@reader).follows(nodes_of(old @reader), now, none)
    }

    invariant if is_intact(@reader) {
      every other, was in old @tracked.members {
        if due.has(other) and not due[..done].has(other) {
          @tracked.members.get(other) == some(was)
        } else {
          is_settled(@reader, @tracked, other)
        }
      }
    }

    invariant if is_intact(@reader) {
      every other: Id {
        changed.has(other) == ((old @tracked.members).get(other) != @tracked.members.get(other))
      }
    }

    // In a large graph, finding the member and finding the node each wait for memory. Doing one
    // right before the other lets those waits overlap, and makes a large feed over 10% faster.
    last_reported = @tracked.members[id].last_reported
    reader.update(edit @reader, id)
    node = nodes_of(@reader).at(id)
    @tracked.report(id, node.version, node.span)
    if last_reported != node.version { changed.add(id) }
  }

  Update { changed, wake: @tracked.wake_time(), stamp: Stamp.of(origin_of(@reader)) }
}
