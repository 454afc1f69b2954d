#!/bin/sh
# Adds to the Reader in a copy of the package, and checks that each addition fails the gate until
# it's proved that its answer holds.

package=$PWD
copy=$(mktemp -d)
trap 'rm -rf "$copy"' EXIT
cd "$copy" || exit 1
status=0

# Starts afresh, and adds a declaration to reader.stet.
add() {
  addition=$1
  cp -R "$package"/*.stet "$package/proofs" .
  echo "$addition" >>reader.stet
}

# Takes a case of Question, its pattern and its Answer, and adds them to proved.stet.
ask() {
  awk -v case="  | $1" -v arm="    $2 => $3" '
    { print }
    /^pub type Question =$/ { print case }
    /^  match question \{$/ { print arm }
  ' "$package/proved.stet" >proved.stet
}

# Takes "passes" or a part of the complaint that's expected, and then a command.
expect() {
  wanted=$1
  shift
  if "$@" >log 2>&1; then
    [ "$wanted" = passes ] && return
  else
    [ "$wanted" != passes ] && grep -q "$wanted" log && return
  fi

  echo "After adding \`$addition\`, expected \"$wanted\" of \`$*\`, which said:"
  cat log
  status=1
}

methods() { "$package/test/methods.sh"; }
proof() { stet prove no_answer_goes_stale; }

add 'pub fn Reader.moment(self) -> Moment { @time }'
expect 'answer of Reader.moment' methods
ask 'moment' ':moment' ':number(now.moment().micros())'
expect passes methods
expect 'proved all but `question is :moment`' proof

between='pub fn Reader.is_between(edit self, from: Moment, to: Moment) -> Bool'
ask_between() { ask 'is_between(Moment, Moment)' ':is_between(a, b)' ':truth(now.is_between(a, b))'; }

add "$between { @has_reached(from) and @time < to }"
expect 'answer of Reader.is_between' methods
ask_between
expect 'proved all but `question is :is_between`' proof

# One that's right has to be asked too, and then it passes.
add "$between { @has_reached(from) and @is_before(to) }"
expect 'answer of Reader.is_between' methods
ask_between
expect passes methods
expect passes proof

# A trait gives a type methods too.
add 'Reader is Shown { fn text(self) -> Text { "{@time}" } }'
expect 'Reader is Shown' methods

exit $status
