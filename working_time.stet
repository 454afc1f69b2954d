// Measures a calendar's working time in a time zone. While the zone's offset stays the same, that's
// just open time on the wall clock, so the work here grows only with how often the clocks change.

import zone { Zone }
import ./local_time
import ./roster { Roster }

// The way from a moment up to `end`, all of it with one offset, which is in microseconds.
data Leg { end: Moment, offset: Int }

// Returns the first leg of the way from one moment to another, which may be earlier.
fn first_leg(from: Moment, to: Moment, place: Zone) -> Leg {
  offset = local_time.offset_at(if from < to { from } else { from - 1us }, place)
  end = if from < to { min(offset.span.last + 1us, to) } else { max(offset.span.first, to) }
  Leg { end, offset: offset.answer.micros() }
}

pub fn between(from: Moment, to: Moment, roster: Roster, place: Zone) -> Duration {
  var at = from, total = 0
  while at != to {
    Leg { end, offset } = first_leg(at, to, place)
    total += roster.total_at(end.micros() + offset) - roster.total_at(at.micros() + offset)
    at = end
  }

  total * 1us
}
