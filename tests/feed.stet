// Keeps a feed of "5 min ago" labels up to date for ten minutes, and counts the changes.
//
// slow/compare_speed.py also builds it with earlier versions of the package, so it imports none of
// the tests' helpers.

import expiry { Derived, Graph, Reader }
import time

const start: Moment = time.parse("2027-03-26T12:00:00Z") else panic("it's a time")

// Which of the labels are quiet.
pub type Mix = all_watched | one_quiet | half_quiet | all_quiet

fn Mix.is_quiet(self, post: Int) -> Bool {
  match self {
    :all_watched => false
    :one_quiet => post == 1
    :half_quiet => post % 2 == 1
    :all_quiet => true
  }
}

// When the feed is refreshed, which decides whether its labels expire singly or in crowds.
type Pace = each_wake | each_second | each_minute

fn age(edit now: Reader, posted: Moment) -> Text {
  if now.is_before(posted + 1m) { return "just now" }
  if now.is_before(posted + 1h) { return "{now.since(posted, 1m)} min ago" }
  if now.is_before(posted + 24h) { return "{now.since(posted, 1h)} h ago" }
  "{now.since(posted, 24h)} d ago"
}

pub data Feed { graph: Graph, labels: List<Derived<Text>> }

// The posts are from the last hour, in no order of time. So labels that expire one after another
// are far apart in memory, unlike those in test/scale.stet.
pub fn Feed.new(posts: Int, mix: Mix) -> Feed {
  var graph = Graph.new(start)
  labels = List.filled_by(posts, post => {
    graph.derive(age(_, start - (post * 2_224_969 % 3_600_000) * 1ms))
  })

  for post, label in labels {
    if mix.is_quiet(post) { graph.make_quiet(label) }
  }

  Feed { graph, labels }
}

fn Feed.run(edit self, pace: Pace) {
  var now = start, refreshes = 0, reports = 0
  while now < start + 10m {
    update = @graph.refresh(now)
    refreshes += 1
    reports += update.changed.size
    now = match pace {
      :each_wake => update.wake else panic("no label is watched")
      :each_second => now + 1s
      :each_minute => now + 1m
    }
  }

  Console.print("{refreshes} refreshes, {reports} reports, next at {now}")
}

fn main() {
  [posts, mix, pace] = Env.args() else panic("give a number of posts, a mix and a pace")
  var feed = Feed.new(
    posts.to_int() else panic("the number of posts isn't a number"),
    Mix.from_name(mix) else panic("there's no such mix"),
  )

  feed.run(Pace.from_name(pace) else panic("there's no such pace"))
}
