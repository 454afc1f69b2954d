#!/bin/sh
# Checks that the compiler refuses programs which could get a stale or a wrong value.

folder=tmp/misuse
mkdir -p $folder
status=0

# Takes a name, a part of the error that's expected, and a program on standard input.
refused() {
  { echo 'import bytes { Bytes }'; echo 'import expiry { Graph, Reader }'; cat; } >"$folder/$1.stet"
  if stet check "$folder/$1.stet" >"$folder/$1.log" 2>&1; then
    echo "$1: it compiles"
    status=1
  elif ! grep -q "error: .*$2" "$folder/$1.log"; then
    echo "$1: it's refused for another reason"
    cat "$folder/$1.log"
    status=1
  fi
}

refused skipped_age "skip" <<'END'
data Row { title: Text, minutes_old: Int = 0 }
Row is Bytes { skip minutes_old }

fn row(edit now: Reader) -> Row { Row { title: "Lunch?", minutes_old: now.since(Moment.epoch(), 1m) } }

fn main() {
  var graph = Graph.new(Moment.epoch() + 5m)
  Console.print("{graph.get(graph.derive(row)).minutes_old}")
}
END

# The same goes for each way to add a value, however deep in it the field is.
count=0
for type in 'Row' 'Row?' 'List<Row>' 'Map<Int, Row>' '(Int, Row)' 'Frozen<Row>' 'Page' 'Item' 'Card'; do
  for call in 'input(value())' 'derive(compute)' 'helper(compute)'; do
    count=$((count + 1))
    refused "skipped_$count" "skip" <<END
data Row { age: Int = 0 }
Row is Bytes { skip age }
data Page is Bytes { row: Row }
type Item = gap | row(Row)
Item is Bytes

type Card { row: Row }
Card is Bytes
Card is StandIn {
  fn stand_in(self) -> Row { @row }
  fn from_stand_in(take row: Row) -> Card? { Card { row } }
}

fn value() -> $type { panic("it's never run") }
fn compute(edit _now: Reader) -> $type { value() }

fn main() {
  var graph = Graph.new(Moment.epoch())
  _ = graph.$call
}
END
  done
done

# A computation can't get the time or a value without the Reader recording it. This takes a name, an
# error and the body of a computation.
refused_body() {
  refused "$1" "$2" <<END
import /reader

fn compute(edit now: Reader) -> Bool {
  $3
}

fn main() {
  var graph = Graph.new(Moment.epoch())
  _ = graph.derive(compute)
}
END
}

refused_body clock "effect-not-allowed" 'now.has_reached(Clock.now())'
refused_body time "private" 'now.time > Moment.epoch()'
refused_body nodes "private" 'now.nodes.by_id.is_empty()'
refused_body run "private" 'now.run.reads.is_empty()'
refused_body copy "unique" '(copy now).has_reached(Moment.epoch())'
refused_body module "private" 'reader.nodes_of(now).by_id.is_empty()'

refused set_derived "type-mismatch" <<'END'
fn one(edit _now: Reader) -> Int { 1 }

fn main() {
  var graph = Graph.new(Moment.epoch())
  graph.set(graph.derive(one), 2)
}
END

exit $status
