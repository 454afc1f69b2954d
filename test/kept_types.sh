#!/bin/sh
# Checks that each type for asking about the time works as an input and as a derived value: alone,
# in a list and as an optional. The compiler lists the package's types, so a new one is tried too.
set -e

# These are the graph's own parts. Any other type is for asking about the time.
graph_parts='Cell|Computed|Derived|Edited|Graph|Id|Input|Reader|Stamp|Update'
types=$(stet doc expiry | sed -nE 's/^pub ([a-z]+ )*(type|data|table) ([A-Z][A-Za-z0-9]*).*/\3/p' |
  sort -u | grep -vxE "$graph_parts")

mkdir -p tmp/kept_types
tests=tmp/kept_types/generated.tests
cat >$tests <<'END'
import bytes { Anywhere, Bytes }
import expiry { Graph, Input, Reader }

fn echo<T: Bytes<Anywhere> + Owned>(edit now: Reader, input: Input<T>) -> T { now.get(input) }

fn check_kept<T: Bytes<Anywhere> + Owned + Copy + Equal>(first: T, next: T) {
  now = Moment.epoch()
  var graph = Graph.new(now)
  input = graph.input<T>(first)
  derived = graph.derive(echo<T>(_, input))
  graph.refresh(now)
  expect graph.get(input) == first and graph.get(derived) == first

  graph.set(input, first)
  expect graph.refresh(now).changed.is_empty()

  graph.set(input, next)
  expect graph.refresh(now).has_changed(derived) == (next != first)
  expect graph.get(input) == next and graph.get(derived) == next
}
END

for name in $types; do
  for type in "expiry.$name" "List<expiry.$name>" "expiry.$name?"; do
    echo "test \"$type is kept\" (first: $type, next: $type) { check_kept<$type>(first, next) }"
  done
done >>$tests

stet test $tests --thorough
