// Derived values that depend on the clock and know the next moment at which they could change, so
// that a program can sleep instead of polling.

pub module

import bytes { Anywhere, Bytes }
import ./cells
import ./reader

pub type Reader = reader.Reader
pub type Id = cells.Id
pub type Cell<T, Kind> = cells.Cell<T, Kind>

// A cell's Kind says where its value comes from, so that setting a derived value doesn't compile.
pub data Edited {}
pub data Computed {}

// A value that the program sets.
pub type Input<T> = Cell<T, Edited>

// A value that's computed from inputs, other derived values and the time.
pub type Derived<T> = Cell<T, Computed>

// Holds inputs and the values derived from them, as of the time that it was last given. It never
// reads a clock itself.
pub unique type Graph { reader: Reader }

pub fn Graph.new(now: Moment) -> Graph { Graph { reader: Reader.new(now) } }

pub fn Graph.input<T: Bytes<Anywhere> + Owned>(edit self, take value: T) -> Input<T> {
  Input<T>.of(@reader.nodes.add_input(bytes.encode(value)))
}

// Adds a derived value. `compute` is a named function, with `_` for its Reader and any other
// arguments filled in, as in `is_overdue(_, deadline)`.
pub fn Graph.derive<T: Bytes<Anywhere> + Owned>(
  edit self,
  take compute: fn(edit Reader) -> T,
) -> Derived<T> {
  Derived<T>.of(@reader.nodes.add_derived(compute_encoded<T>(_, compute)))
}

fn compute_encoded<T: Bytes<Anywhere> + Owned>(
  edit now: Reader,
  compute: fn(edit Reader) -> T,
) -> List<u8> {
  bytes.encode(compute(edit now))
}

// Edits an input. Setting it to the value that it has does nothing.
pub fn Graph.set<T: Bytes<Anywhere> + Owned>(edit self, input: Input<T>, take value: T) {
  _ = @reader.nodes.set(input.id, bytes.encode(value))
}

// Returns a value as of the graph's time and its latest edits.
pub fn Graph.get<T: Bytes<Anywhere> + Owned, Kind>(edit self, cell: Cell<T, Kind>) -> T {
  @reader.get_unrecorded(cell)
}

// Returns the next moment at which a value could change without an edit, or none if it never can.
pub fn Graph.expiry<T>(edit self, value: Derived<T>) -> Moment? {
  @reader.update(value.id)
  @reader.nodes.at(value.id).span.expiry()
}

// Moves the graph to a time, which may be earlier than the last.
pub fn Graph.refresh(edit self, now: Moment) { @reader.time = now }
