// A notice board for a small office. It prints each line as it changes and sleeps in between, for
// 20 seconds or for the duration that it's given, such as 2h.

import clock
import expiry { Derived, Graph, Hours, Input, Reader, weekdays }
import time { TimeOfDay }
import tzdata
import zone { Zone }

// Coarser units come later, so the label wakes the program less often as it ages.
fn message_age(edit now: Reader, posted: Moment) -> Text {
  if now.is_before(posted + 1m) { return "just now" }
  if now.is_before(posted + 1h) {
    return "{now.since(posted, 1m).with_noun("minute", "minutes")} ago"
  }

  "{now.since(posted, 1h).with_noun("hour", "hours")} ago"
}

// allow(may-not-terminate): No value on the board reads itself.
fn is_overdue(edit now: Reader, deadline: Input<Moment>) -> Bool {
  now.has_reached(now.get(deadline))
}

// The countdown wakes the program each second, but only while its branch is taken.
fn report_status(edit now: Reader, deadline: Input<Moment>, overdue: Derived<Bool>) -> Text {
  if now.get(overdue) { return "overdue" }
  due = now.get(deadline)
  if now.is_before(due - 3s) { "due soon" } else { "due in {now.until(due, 1s)}s" }
}

fn door_sign(edit now: Reader, hours: Hours, place: Zone) -> Text {
  if now.is_open([hours], place) { "open" } else { "closed" }
}

fn show_board(duration: Duration) {
  start = Clock.now()
  end = start + duration
  berlin = tzdata.load("Europe/Berlin") else panic("it's in the time zone database")
  hours = Hours {
    days: weekdays,
    opens: TimeOfDay { hour: 9, minute: 0, second: 0, ms: 0 },
    closes: TimeOfDay { hour: 17, minute: 0, second: 0, ms: 0 },
  }

  var graph = Graph.new(start)
  deadline = graph.input(start + 8s)
  overdue = graph.helper(is_overdue(_, deadline))
  lines = [
    ("Message", graph.derive(message_age(_, start - 45s))),
    ("Report", graph.derive(report_status(_, deadline, overdue))),
    ("Office", graph.derive(door_sign(_, hours, berlin))),
  ]

  loop {
    now = Clock.now()
    update = graph.refresh(now)
    for (title, line) in lines {
      if update.has_changed(line) {
        Console.print("{berlin.format("%T", now)}  {title}: {graph.get(line)}")
      }
    }

    wake = update.wake else return
    if wake > end or clock.sleep_until(wake) is not :woke { return }
  }
}

fn main() -> u8 {
  wanted = match Env.args() {
    [] => some(20s)
    [text] => time.parse_duration(text)
    else => none
  }

  duration = wanted else {
    Log.line("give one duration, such as 90s or 2h")
    return 2
  }

  show_board(duration)
  0
}
