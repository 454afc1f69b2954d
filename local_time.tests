import ./tests/samples { hours, named, odd_zones, utc }

// Berlin's clocks went from 02:00 to 03:00 on Sunday 2026-03-29, and from 03:00 back to 02:00 on
// Sunday 2026-10-25, both at 01:00 UTC.
fn in_berlin(schedule: [Hours], now: Str) -> (Bool, Moment?) {
  reading = is_open(utc(now), schedule, named("Europe/Berlin"))
  (reading.answer, reading.span.expiry())
}

test "a shop closes for lunch, and sleeps through the weekend" {
  shop = [hours(weekdays, "09:00-12:00"), hours(weekdays, "13:00-17:30")]
  expect in_berlin(shop, "2026-01-09T08:00") == (true, utc("2026-01-09T11:00"))
  expect in_berlin(shop, "2026-01-09T11:00") == (false, utc("2026-01-09T12:00"))
  expect in_berlin(shop, "2026-01-09T16:30") == (false, utc("2026-01-12T08:00"))
}

test "hours can run past midnight, and past the end of the week" {
  expect in_berlin([hours([:sunday], "22:00-02:00")], "2026-01-12T00:30")
    == (true, utc("2026-01-12T01:00"))
  expect in_berlin([hours([:sunday], "00:00-00:00")], "2026-01-11T12:00")
    == (true, utc("2026-01-11T23:00"))
}

test "hours follow the wall clock when it changes" {
  shop = [hours(weekdays, "09:00-17:00")]
  expect in_berlin(shop, "2026-03-28T12:00") == (false, utc("2026-03-29T01:00"))
  expect in_berlin(shop, "2026-03-29T01:00") == (false, utc("2026-03-30T07:00"))

  night = [hours([:sunday], "02:15-02:45")]
  expect not in_berlin(night, each("2026-03-29T00:30", "2026-03-29T01:30")).0
  expect in_berlin(night, "2026-10-25T00:30") == (true, utc("2026-10-25T00:45"))
  expect in_berlin(night, "2026-10-25T01:30") == (true, utc("2026-10-25T01:45"))
}

test "a reading that's made just as the clocks change doesn't hold from before it" {
  change = utc("2026-03-29T01:00")
  expect offset_at(change + each(0s, 1us, 999us, 1s), named("Europe/Berlin")).span.first == change
  expect offset_at(change - 1us, named("Europe/Berlin")).span.expiry() == change
}

test "the date turns at local midnight" {
  reading = today(utc("2026-01-09T23:30"), named("Europe/Berlin"))
  expect "{reading.answer}" == "2026-01-10" and reading.span.expiry() == utc("2026-01-10T23:00")
}

// The rest compare the readings with what lib/zone says that the wall clock shows.

fn is_open_by_wall_clock(now: Moment, schedule: [Hours], place: Zone) -> Bool {
  wall = place.to_local(now)
  this_day = Weekday.all[wall.date.weekday() - 1]
  day_before = Weekday.all[(wall.date.weekday() + 5) % 7]
  schedule.any(Hours { days, opens, closes } => if opens < closes {
    days.has(this_day) and opens <= wall.time < closes
  } else {
    (days.has(this_day) and wall.time >= opens) or (days.has(day_before) and wall.time < closes)
  })
}

// Returns a span's ends and some moments between them.
fn moments_in(span: Span) -> List<Moment> {
  List.filled_by(16, i => span.first + (span.last - span.first) / 16 * i) + [span.last]
}

test "readings hold throughout their spans as the clocks change" (
  schedule: List<Hours>,
  minutes: i8,
) {
  set_time_limit(120s)
  for name in odd_zones {
    place = named(name)
    var change = utc("2011-01-01T00:00")
    for _ in 0..4 {
      change = try place.next_change(change)
      for now in [change - 1us, change, change + Int(minutes) * 37m] {
        open = is_open(now, schedule, place)
        date = today(now, place)
        expect open.span.has(now) and date.span.has(now)
        expect moments_in(open.span)
          .all(at => is_open_by_wall_clock(at, schedule, place) == open.answer)
        expect moments_in(date.span).all(at => place.to_local(at).date == date.answer)
      }
    }
  }
}

// Returns whether the readings at `now` are the ones that would be made throughout their spans.
fn is_steady(now: Moment, place: Zone) -> Bool {
  shop = [hours(weekdays, "09:00-17:00")]
  open = is_open(now, shop, place)
  date = today(now, place)
  offset = offset_at(now, place)
  open.span.has(now)
    and date.span.has(now)
    and moments_in(open.span).all(at => is_open(at, shop, place).answer == open.answer)
    and moments_in(date.span).all(at => today(at, place).answer == date.answer)
    and moments_in(offset.span).all(at => offset_at(at, place).answer == offset.answer)
}

test "readings hold at the ends of the years 0 to 9999, and beyond" {
  place =
    try zone.parse_posix(each("CET-1CEST,M3.5.0,M10.5.0/3", "AEST-10AEDT,M10.1.0,M4.1.0/3", "EST5"))
  for edge in [earliest, utc("0000-01-01T00:00"), utc("9999-12-31T23:59") + 1m, latest] {
    for distance in [0s, 1us, 3h, 30h, 200 * day] {
      expect is_steady(edge - distance, place) and is_steady(edge + distance, place)
    }
  }
}
