// Keeps a span for each of some values, in order of both its ends. That finds the ones which have
// expired without looking at the rest, whichever way the clock has moved.

import sorted { SortedMap }
import ./cells { Id }
import ./span { Span }

pub type Timetable {
  pub readonly spans: Map<Id, Span>,
  by_first: SortedMap<(Moment, Id), ()>,
  by_last: SortedMap<(Moment, Id), ()>,
}
  claim @by_first.is_valid() and @by_last.is_valid()
  claim every id, span in @spans {
    @by_first.has((span.first, id)) and @by_last.has((span.last, id))
  }
  claim every entry in @by_first.entries() { @spans.get(entry.key.1)?.first == entry.key.0 }
  claim every entry in @by_last.entries() { @spans.get(entry.key.1)?.last == entry.key.0 }

pub fn Timetable.new() -> Timetable {
  claim result.spans.is_empty()

  Timetable { spans: Map(), by_first: SortedMap.new(), by_last: SortedMap.new() }
}

pub fn Timetable.put(edit self, id: Id, span: Span) {
  claim @spans.get(id) == span
  claim every other: Id { other == id or @spans.get(other) == (old @spans).get(other) }

  @remove(id)
  @spans[id] = span
  _ = @by_first.put((span.first, id), ())
  _ = @by_last.put((span.last, id), ())
}

pub fn Timetable.remove(edit self, id: Id) {
  claim not @spans.has(id)
  claim every other: Id { other == id or @spans.get(other) == (old @spans).get(other) }

  span = @spans.swap_remove(id) else return
  _ = @by_first.remove((span.first, id))
  _ = @by_last.remove((span.last, id))
}

// Moves a value's span to another timetable, if it's in this one.
pub fn Timetable.transfer(edit self, id: Id, edit to: Timetable) {
  span = @spans.get(id) else return
  to.put(id, span)
  @remove(id)
}

// Returns a value whose span doesn't have `now`, if there is one.
pub fn Timetable.find_expired(self, now: Moment) -> Id? {
  claim if result is some(id) { @spans.get(id) is some(span) and not span.has(now) }
  claim if result is none {
    every _, span in @spans { span.has(now) }
  }

  if @by_last.first() is some(entry) and entry.key.0 < now { return entry.key.1 }
  if @by_first.last() is some(entry) and entry.key.0 > now { return entry.key.1 }
  none
}

// Returns the first moment that's after the end of any span.
pub fn Timetable.next_expiry(self) -> Moment? {
  // It's never late.
  claim every _, span in @spans {
    if span.expiry() is some(expiry) { result is some(wake) and wake <= expiry }
  }

  // It's never early.
  claim if result is some(wake) {
    any _, span in @spans { span.expiry() == wake }
  }

  (_, id) = (try @by_last.first()).key
  @spans[id].expiry()
}
