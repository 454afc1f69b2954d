#!/bin/sh
# Runs the tests of chains as JavaScript and as Wasm, and checks each of README.md's safe lengths on
# its host.
set -e
stet test tests/chains.tests --js
stet test tests/chains.tests --wasm

# Takes a host's name in README.md's table, and a command that runs tests/nesting.stet there.
check_safe_length() {
  host=$1
  shift
  length=$(sed -n "s/^| $host | \([0-9,]*\) |\$/\1/p" README.md | tr -d ,)
  [ -n "$length" ] || { echo "README.md gives no safe length for $host."; exit 1; }
  for order in forward backward last_first shuffled; do
    for kind in helpers watched quiet mixed; do
      "$@" "$length" $order $kind || { echo "This failed: $* $length $order $kind"; exit 1; }
    done
  done
}

check_safe_length JavaScript stet run tests/nesting.stet --js --
check_safe_length Wasm stet run tests/nesting.stet --wasm --
check_safe_length Native stet run tests/nesting.stet --

# Inlining changes how much stack each value takes.
mkdir -p tmp
stet build tests/nesting.stet -o tmp/nesting
stet build tests/nesting.stet --js tmp/nesting_js
check_safe_length Native tmp/nesting
check_safe_length JavaScript node tmp/nesting_js/nesting.js
