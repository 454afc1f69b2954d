// Handles to the values in a graph. They're small, and can be copied, compared, used as keys and
// kept inside other values. Use a handle only with the graph that it came from.

// Identifies a cell, whatever its type. A graph counts these up, and never reuses one.
pub type Id = distinct Int

pub type Cell<T, Kind> { pub readonly id: Id }

Cell is Equal

pub Cell<T, Kind> is StandIn {
  fn stand_in(self) -> Int { Int(@id) }
  fn from_stand_in(take number: Int) -> Cell<T, Kind>? { Cell { id: Id(number) } }
}

internal fn Cell.of(id: Id) -> Cell<T, Kind> { Cell { id } }
