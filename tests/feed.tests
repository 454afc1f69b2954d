// The first refreshes of a feed of three posts. test/feed.sh runs large ones.

import ./feed { Feed }
import ./samples { friday }

// Returns the numbers of the labels that are reported, in order, and then the wake time.
fn refresh(edit posts: Feed, now: Str) -> (List<Int>, Moment?) {
  update = posts.graph.refresh(friday(now))
  ids = posts.labels.map(label => label.id)
  (update.changed.keys().map(id => ids.find(id) else panic("it isn't a label")), update.wake)
}

fn shown(edit posts: Feed) -> Text { posts.labels.map(label => posts.graph.get(label)).join(", ") }

test "a feed wakes for each label as it turns over" {
  var posts = Feed.new(3, :all_watched)
  expect refresh(edit posts, "12:00:00") == ([0, 1, 2], friday("12:00:50.062"))
  expect shown(edit posts) == "just now, 37 min ago, 14 min ago"
  expect refresh(edit posts, "12:00:50.062") == ([2], friday("12:00:55.031"))
  expect shown(edit posts) == "just now, 37 min ago, 15 min ago"
  expect refresh(edit posts, "12:00:55.031") == ([1], friday("12:01:00"))
  expect shown(edit posts) == "just now, 38 min ago, 15 min ago"
  expect refresh(edit posts, "12:01:00") == ([0], friday("12:01:50.062"))
  expect shown(edit posts) == "1 min ago, 38 min ago, 15 min ago"
}

test "a feed's quiet label waits for the next watched one" {
  var posts = Feed.new(3, :half_quiet)
  expect refresh(edit posts, "12:00:00") == ([0, 1, 2], friday("12:00:50.062"))
  expect refresh(edit posts, "12:00:50.062") == ([2], friday("12:01:00"))
  expect refresh(edit posts, "12:01:00") == ([0, 1], friday("12:01:50.062"))
  expect shown(edit posts) == "1 min ago, 38 min ago, 15 min ago"
}
