// Keeps the tracked values, which are those that are watched or quiet. It finds the ones that a
// refresh has to look at, and the time to wake for the watched ones.

import ./cells { Id }
import ./nodes { Version }
import ./span { Span }
import ./timetable { Timetable }

// A tracked value. It has no version until a refresh has reported it.
pub data Member { is_quiet: Bool, last_reported: Version? = none }

pub type Tracker {
  pub readonly members: Map<Id, Member> = Map(),

  // A member is in the timetable for its kind, with its span, unless it's pending. It's pending if
  // it was newly added, or may have been affected by an edit, since the last refresh.
  watched_timetable: Timetable,
  quiet_timetable: Timetable,
  pub readonly pending: Set<Id> = Set(),
}
  claim every id in @pending { @members.has(id) and @span_of(id) is none }
  claim every id, _ in @watched_timetable.spans { @is_watched(id) }
  claim every id, _ in @quiet_timetable.spans { @is_quiet(id) }

pub fn Tracker.new() -> Tracker {
  Tracker { watched_timetable: Timetable.new(), quiet_timetable: Timetable.new() }
}

// Makes a value watched or quiet. One that's here already has no more to report than it had.
pub fn Tracker.add(edit self, id: Id, is_quiet: Bool) {
  claim @members.get(id) is some(member) and member.is_quiet == is_quiet
  claim if (old @members).has(id) {
    @keeps_progress(old self, id)
  } else {
    @pending.has(id) and @last_reported(id) is none
  }

  claim every other: Id { other == id or @keeps(old self, other) }

  if edit @members.get(id) is some(member) {
    member.is_quiet = is_quiet
  } else {
    @members[id] = Member { is_quiet }
    @pending.add(id)
  }

  if is_quiet {
    @watched_timetable.transfer(id, edit @quiet_timetable)
  } else {
    @quiet_timetable.transfer(id, edit @watched_timetable)
  }
}

pub fn Tracker.remove(edit self, id: Id) {
  claim not @members.has(id)
  claim every other: Id { other == id or @keeps(old self, other) }

  _ = @members.swap_remove(id)
  _ = @pending.swap_remove(id)
  @watched_timetable.remove(id)
  @quiet_timetable.remove(id)
}

// Leaves those of the affected values that are members for the next refresh.
pub fn Tracker.reconsider(edit self, affected: [Id]) {
  claim identical(@members, old @members)
  claim every id, _ in @members {
    if affected.has(id) { @pending.has(id) } else { @keeps(old self, id) }
  }

  for done, id in affected {
    invariant every other, _ in @members {
      if affected[..done].has(other) { @pending.has(other) } else { @keeps(old self, other) }
    }

    if @members.has(id) { @make_pending(id) }
  }
}

// Returns the values that are pending or have expired at `now`, oldest first. Each then has to be
// given to `report`.
pub fn Tracker.take_due(edit self, now: Moment) -> List<Id> {
  claim identical(@members, old @members)
  claim @pending.is_empty()
  claim every id: Id {
    result.has(id)
      == ((old @pending).has(id) or ((old self).span_of(id) is some(span) and not span.has(now)))
  }

  claim every id: Id {
    @span_of(id) == if result.has(id) { none } else { (old self).span_of(id) }
  }

  while (@watched_timetable.find_expired(now) else @quiet_timetable.find_expired(now)) is some(id) {
    invariant every other: Id {
      @keeps(old self, other)
        or (@pending.has(other) and (old self).span_of(other) is some(span) and not span.has(now))
    }

    @make_pending(id)
  }

  replace(edit @pending, Set()).keys().sorted()
}

// Puts a value that was due back in its timetable, and takes its version as reported.
pub fn Tracker.report(edit self, id: Id, version: Version, span: Span) {
  require @pending.is_empty()
  claim (old @members).get(id) is some(was)
    and @members.get(id) == Member { ..was, last_reported: version }
  claim @span_of(id) == span and @pending.is_empty()
  claim every other: Id { other == id or @keeps(old self, other) }

  edit member = @members[id]
  if member.is_quiet { @quiet_timetable.put(id, span) } else { @watched_timetable.put(id, span) }
  member.last_reported = version
}

// Returns the earliest expiry of a watched value that isn't pending.
pub fn Tracker.wake_time(self) -> Moment? {
  claim every id, _ in @members {
    if @is_watched(id) and @span_of(id)?.expiry() is some(expiry) {
      result is some(wake) and wake <= expiry
    }
  }

  claim if result is some(wake) {
    any id, _ in @members { @is_watched(id) and @span_of(id)?.expiry() == wake }
  }

  @watched_timetable.next_expiry()
}

fn Tracker.make_pending(edit self, id: Id) {
  proved require @members.has(id)

  @watched_timetable.remove(id)
  @quiet_timetable.remove(id)
  @pending.add(id)
}

// The terms that the claims use.

pub spec fn Tracker.is_watched(self, id: Id) -> Bool {
  @members.get(id) is some(member) and not member.is_quiet
}

pub spec fn Tracker.is_quiet(self, id: Id) -> Bool {
  @members.get(id) is some(member) and member.is_quiet
}

pub spec fn Tracker.last_reported(self, id: Id) -> Version? { @members.get(id)?.last_reported }

// Returns a value's span, from whichever timetable has it.
pub spec fn Tracker.span_of(self, id: Id) -> Span? {
  @watched_timetable.spans.get(id) else @quiet_timetable.spans.get(id)
}

// Whether a value's entries are what they were.
pub spec fn Tracker.keeps(self, before: Tracker, id: Id) -> Bool {
  @keeps_progress(before, id) and @is_quiet(id) == before.is_quiet(id)
}

// The same, except that it may have gone from watched to quiet, or back.
pub spec fn Tracker.keeps_progress(self, before: Tracker, id: Id) -> Bool {
  @members.has(id) == before.members.has(id)
    and @last_reported(id) == before.last_reported(id)
    and @span_of(id) == before.span_of(id)
    and @pending.has(id) == before.pending.has(id)
}
