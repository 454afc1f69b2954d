// Handles to the values in a graph. They're small, and can be copied, compared, used as keys and
// kept inside other values. Each one knows which graph made it.

// Identifies a cell within its graph, whatever its type. A graph counts these up, and never reuses
// one.
pub type Id = distinct Int

// What tells one graph from another: the time and the number that it was made with.
//
// A cell with another origin is a *stranger*, and `own_id` in reader.stet is the one place that
// refuses it. Graphs that have the same origin are *twins*. A twin's cell gets past `own_id`, and
// its id may then be missing, or be that of a cell of another kind or type. `Nodes.at`, `Nodes.set`
// and `get_unrecorded` panic where they can tell that it is.
internal data Origin { made: Moment, number: Int }

// The time is in microseconds, since some formats can't write every Moment.
pub Origin is StandIn {
  fn stand_in(self) -> (Int, Int) { (@made.micros(), @number) }

  fn from_stand_in(take parts: (Int, Int)) -> Origin? {
    Origin { made: try Moment.checked_from_micros(parts.0), number: parts.1 }
  }
}

pub type Cell<T, Kind> { pub readonly id: Id, internal readonly origin: Origin }

Cell is Equal

pub Cell<T, Kind> is StandIn {
  fn stand_in(self) -> (Id, Origin) { (@id, @origin) }

  fn from_stand_in(take parts: (Id, Origin)) -> Cell<T, Kind>? {
    Cell { id: parts.0, origin: parts.1 }
  }
}

internal fn Cell.of(id: Id, origin: Origin) -> Cell<T, Kind> { Cell { id, origin } }

// Says which graph an Update is from, or none if a program built the Update itself.
pub type Stamp { internal readonly origin: Origin? }

// Two Updates are equal if they report the same things, so that a test can write the one that it
// expects.
Stamp is Equal {
  fn equals(self, _other: Self) -> Bool { true }
}

// It's written as a list of at most one. If it were an optional, a `Stamp?` would be an optional of
// an optional, which can't be encoded. Programs may have saved it in this form.
pub Stamp is StandIn {
  fn stand_in(self) -> List<Origin> {
    if @origin is some(origin) { [origin] } else { [] }
  }

  fn from_stand_in(take origins: List<Origin>) -> Stamp? { Stamp { origin: origins.first() } }
}

internal fn Stamp.of(origin: Origin?) -> Stamp { Stamp { origin } }
