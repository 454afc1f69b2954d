// Keeps the values that are watched, and finds those that a refresh has to look at.

import ./cells { Id }
import ./nodes { Version }
import ./span { Span }
import ./timetable { Timetable }

pub type Watchlist {
  // Each watched value, with the version that a refresh last reported.
  pub readonly reported: Map<Id, Version?> = Map(),

  // A watched value is in the timetable with its span, unless it's pending. It's pending if it was
  // newly watched, or may have been affected by an edit, since the last refresh.
  pub readonly timetable: Timetable,
  pub readonly pending: Set<Id> = Set(),
}

pub fn Watchlist.new() -> Watchlist { Watchlist { timetable: Timetable.new() } }

pub fn Watchlist.add(edit self, id: Id) {
  if @reported.has(id) { return }
  @reported[id] = none
  @pending.add(id)
}

pub fn Watchlist.remove(edit self, id: Id) {
  _ = @reported.swap_remove(id)
  _ = @pending.swap_remove(id)
  @timetable.remove(id)
}

// Leaves those of the suspect values that are watched for the next refresh.
pub fn Watchlist.reconsider(edit self, suspects: [Id]) {
  for id in suspects {
    if @reported.has(id) { @make_pending(id) }
  }
}

// Returns the values that are pending or have expired at `now`, oldest first. Each then has to be
// given to `report`.
pub fn Watchlist.take_due(edit self, now: Moment) -> List<Id> {
  while @timetable.find_expired(now) is some(id) { @make_pending(id) }
  replace(edit @pending, Set()).keys().sorted()
}

// Puts a value that was due back in the timetable, and returns whether its version is a new one.
pub fn Watchlist.report(edit self, id: Id, version: Version, span: Span) -> Bool {
  @timetable.put(id, span)
  replace(edit @reported[id], version) != version
}

fn Watchlist.make_pending(edit self, id: Id) {
  @timetable.remove(id)
  @pending.add(id)
}
