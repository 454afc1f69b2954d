// Keeps the values that are watched or quiet, and finds those that a refresh has to look at.

import ./cells { Id }
import ./nodes { Version }
import ./span { Span }
import ./timetable { Timetable }

pub type Watchlist {
  // Each watched or quiet value, with the version that a refresh last reported.
  pub readonly reported: Map<Id, Version?> = Map(),
  pub readonly quiet: Set<Id> = Set(),

  // A value is in the timetable for its kind, with its span, unless it's pending. It's pending if
  // it was newly added, or may have been affected by an edit, since the last refresh.
  pub readonly timetable: Timetable,
  pub readonly quiet_timetable: Timetable,
  pub readonly pending: Set<Id> = Set(),
}
  claim every id in @quiet { @reported.has(id) }
  claim every id in @pending { @reported.has(id) and @span_of(id) is none }
  claim every id, _ in @timetable.spans { @reported.has(id) and not @quiet.has(id) }
  claim every id, _ in @quiet_timetable.spans { @quiet.has(id) }

// Returns a value's span, from whichever timetable has it.
pub spec fn Watchlist.span_of(self, id: Id) -> Span? {
  @timetable.spans.get(id) else @quiet_timetable.spans.get(id)
}

// Whether a value's entries are what they were.
pub spec fn Watchlist.keeps(self, before: Watchlist, id: Id) -> Bool {
  @keeps_progress(before, id) and @quiet.has(id) == before.quiet.has(id)
}

// The same, except that it may have gone from watched to quiet, or back.
pub spec fn Watchlist.keeps_progress(self, before: Watchlist, id: Id) -> Bool {
  @reported.get(id) == before.reported.get(id)
    and @span_of(id) == before.span_of(id)
    and @pending.has(id) == before.pending.has(id)
}

pub fn Watchlist.new() -> Watchlist {
  Watchlist { timetable: Timetable.new(), quiet_timetable: Timetable.new() }
}

// Makes a value watched or quiet. One that's here already has no more to report than it had.
pub fn Watchlist.add(edit self, id: Id, is_quiet: Bool) {
  claim @reported.has(id) and @quiet.has(id) == is_quiet
  claim if (old @reported).has(id) {
    @keeps_progress(old self, id)
  } else {
    @pending.has(id) and @reported[id] is none
  }

  claim every other: Id { other == id or @keeps(old self, other) }

  if not @reported.has(id) {
    @reported[id] = none
    @pending.add(id)
  }

  if is_quiet {
    @quiet.add(id)
    @timetable.transfer(id, edit @quiet_timetable)
  } else {
    _ = @quiet.swap_remove(id)
    @quiet_timetable.transfer(id, edit @timetable)
  }
}

pub fn Watchlist.remove(edit self, id: Id) {
  claim not @reported.has(id)
  claim every other: Id { other == id or @keeps(old self, other) }

  _ = @reported.swap_remove(id)
  _ = @quiet.swap_remove(id)
  _ = @pending.swap_remove(id)
  @timetable.remove(id)
  @quiet_timetable.remove(id)
}

// Leaves those of the affected values that are watched or quiet for the next refresh.
pub fn Watchlist.reconsider(edit self, affected: [Id]) {
  claim identical(@reported, old @reported) and identical(@quiet, old @quiet)
  claim every id, _ in @reported {
    if affected.has(id) { @pending.has(id) } else { @keeps(old self, id) }
  }

  for done, id in affected {
    invariant every other, _ in @reported {
      if affected[..done].has(other) { @pending.has(other) } else { @keeps(old self, other) }
    }

    if @reported.has(id) { @make_pending(id) }
  }
}

// Returns the values that are pending or have expired at `now`, oldest first. Each then has to be
// given to `report`.
pub fn Watchlist.take_due(edit self, now: Moment) -> List<Id> {
  claim identical(@reported, old @reported) and identical(@quiet, old @quiet)
  claim @pending.is_empty()
  claim every id: Id {
    result.has(id)
      == ((old @pending).has(id) or ((old self).span_of(id) is some(span) and not span.has(now)))
  }

  claim every id: Id {
    @span_of(id) == if result.has(id) { none } else { (old self).span_of(id) }
  }

  while (@timetable.find_expired(now) else @quiet_timetable.find_expired(now)) is some(id) {
    invariant every other: Id {
      @keeps(old self, other)
        or (@pending.has(other) and (old self).span_of(other) is some(span) and not span.has(now))
    }

    @make_pending(id)
  }

  replace(edit @pending, Set()).keys().sorted()
}

// Puts a value that was due back in its timetable, and returns whether its version is a new one.
pub fn Watchlist.report(edit self, id: Id, version: Version, span: Span) -> Bool {
  require @pending.is_empty()
  claim (old @reported).get(id) is some(was) and result == (was != version)
  claim @reported.get(id) == some(some(version)) and @span_of(id) == span and @pending.is_empty()
  claim identical(@quiet, old @quiet)
  claim every other: Id { other == id or @keeps(old self, other) }

  if @quiet.has(id) { @quiet_timetable.put(id, span) } else { @timetable.put(id, span) }
  replace(edit @reported[id], version) != version
}

fn Watchlist.make_pending(edit self, id: Id) {
  proved require @reported.has(id)

  @timetable.remove(id)
  @quiet_timetable.remove(id)
  @pending.add(id)
}
