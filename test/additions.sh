#!/bin/sh
# Adds a public method to the Reader in a copy of the package, and expects the checks to fail there.

copy=$(mktemp -d)
trap 'rm -rf "$copy"' EXIT
status=0

# Takes the method's source.
caught() {
  cp -R ./*.stet ./*.tests demo proofs saved test tests "$copy"
  rm "$copy/test/additions.sh"
  echo "$1" >>"$copy/reader.stet"
  if (cd "$copy" && stet test --scripts && stet prove) >"$copy/log" 2>&1; then
    echo "nothing notices: $1"
    status=1
  fi
}

caught 'pub fn Reader.moment(self) -> Moment { @time }'
caught 'pub fn Reader.is_between(edit self, from: Moment, to: Moment) -> Bool { @has_reached(from) and @time < to }'

exit $status
