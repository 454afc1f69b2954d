#!/bin/sh
# Checks that the compiler refuses programs which could get a stale or a wrong value.

folder=tmp/misuse
mkdir -p $folder
status=0

# Takes a name, a part of the error that's expected, and a program on standard input.
refused() {
  { echo 'import bytes { Bytes }'; echo 'import expiry { Graph, Reader }'; cat; } >"$folder/$1.stet"
  if stet check "$folder/$1.stet" >"$folder/$1.log" 2>&1; then
    echo "$1: it compiles"
    status=1
  elif ! grep -q "error: .*$2" "$folder/$1.log"; then
    echo "$1: it's refused for another reason"
    cat "$folder/$1.log"
    status=1
  fi
}

refused skipped_age "skip" <<'END'
data Row { title: Text, minutes_old: Int = 0 }
Row is Bytes { skip minutes_old }

fn row(edit now: Reader) -> Row { Row { title: "Lunch?", minutes_old: now.since(Moment.epoch(), 1m) } }

fn main() {
  var graph = Graph.new(Moment.epoch() + 5m)
  Console.print("{graph.get(graph.derive(row)).minutes_old}")
}
END

exit $status
