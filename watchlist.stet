// Keeps the values that are watched, and finds those that a refresh has to look at.

import ./cells { Id }
import ./nodes { Version }
import ./span { Span }
import ./timetable { Timetable }

pub type Watchlist {
  // Each watched value, with the version that a refresh last reported.
  pub readonly reported: Map<Id, Version?> = Map(),

  // A watched value is in the timetable with its span, unless it's pending. It's pending if it was
  // newly watched, or may have been affected by an edit, since the last refresh.
  pub readonly timetable: Timetable,
  pub readonly pending: Set<Id> = Set(),
}
  claim every id in @pending { @reported.has(id) and not @timetable.spans.has(id) }
  claim every id, _ in @timetable.spans { @reported.has(id) }

// Whether a value's entries are what they were.
pub spec fn Watchlist.keeps(self, before: Watchlist, id: Id) -> Bool {
  @reported.get(id) == before.reported.get(id)
    and @timetable.spans.get(id) == before.timetable.spans.get(id)
    and @pending.has(id) == before.pending.has(id)
}

pub fn Watchlist.new() -> Watchlist { Watchlist { timetable: Timetable.new() } }

pub fn Watchlist.add(edit self, id: Id) {
  claim @reported.has(id)
  claim if (old @reported).has(id) {
    @keeps(old self, id)
  } else {
    @pending.has(id) and @reported[id] is none
  }

  claim every other: Id { other == id or @keeps(old self, other) }

  if @reported.has(id) { return }
  @reported[id] = none
  @pending.add(id)
}

pub fn Watchlist.remove(edit self, id: Id) {
  claim not @reported.has(id)
  claim every other: Id { other == id or @keeps(old self, other) }

  _ = @reported.swap_remove(id)
  _ = @pending.swap_remove(id)
  @timetable.remove(id)
}

// Leaves those of the affected values that are watched for the next refresh.
pub fn Watchlist.reconsider(edit self, affected: [Id]) {
  claim identical(@reported, old @reported)
  claim every id, _ in @reported {
    if affected.has(id) { @pending.has(id) } else { @keeps(old self, id) }
  }

  for done, id in affected {
    invariant every other, _ in @reported {
      if affected[..done].has(other) { @pending.has(other) } else { @keeps(old self, other) }
    }

    if @reported.has(id) { @make_pending(id) }
  }
}

// Returns the values that are pending or have expired at `now`, oldest first. Each then has to be
// given to `report`.
pub fn Watchlist.take_due(edit self, now: Moment) -> List<Id> {
  claim identical(@reported, old @reported) and @pending.is_empty()
  claim every id: Id {
    result.has(id)
      == ((old @pending).has(id)
        or ((old @timetable.spans).get(id) is some(span) and not span.has(now)))
  }

  claim every id: Id {
    @timetable.spans.get(id) == if result.has(id) { none } else { (old @timetable.spans).get(id) }
  }

  while @timetable.find_expired(now) is some(id) {
    invariant every other: Id {
      @keeps(old self, other)
        or (@pending.has(other)
          and (old @timetable.spans).get(other) is some(span)
          and not span.has(now))
    }

    @make_pending(id)
  }

  replace(edit @pending, Set()).keys().sorted()
}

// Puts a value that was due back in the timetable, and returns whether its version is a new one.
pub fn Watchlist.report(edit self, id: Id, version: Version, span: Span) -> Bool {
  require @pending.is_empty()
  claim (old @reported).get(id) is some(was) and result == (was != version)
  claim @reported.get(id) == some(some(version))
    and @timetable.spans.get(id) == span
    and @pending.is_empty()
  claim every other: Id { other == id or @keeps(old self, other) }

  @timetable.put(id, span)
  replace(edit @reported[id], version) != version
}

fn Watchlist.make_pending(edit self, id: Id) {
  proved require @reported.has(id)

  @timetable.remove(id)
  @pending.add(id)
}
