// Handles to the values in a graph. They're small, and can be copied, compared, used as keys and
// kept inside other values. Each one knows which graph made it.

// Identifies a cell within its graph, whatever its type. A graph counts these up, and never reuses
// one.
pub type Id = distinct Int

// What tells one graph from another: the time and the number that it was made with.
internal data Origin { made: Moment, number: Int }

pub type Cell<T, Kind> { pub readonly id: Id, internal readonly origin: Origin }

Cell is Equal

// The time is in microseconds, since some formats can't write every Moment.
pub Cell<T, Kind> is StandIn {
  fn stand_in(self) -> (Int, Int, Int) { (Int(@id), @origin.made.micros(), @origin.number) }

  fn from_stand_in(take parts: (Int, Int, Int)) -> Cell<T, Kind>? {
    (id, micros, number) = parts
    Cell { id: Id(id), origin: Origin { made: try Moment.checked_from_micros(micros), number } }
  }
}

internal fn Cell.of(id: Id, origin: Origin) -> Cell<T, Kind> { Cell { id, origin } }
