#!/bin/sh
# Checks the answers of large feeds. It doesn't time them, which slow/compare_speed.py is for.
set -e
mkdir -p tmp
stet build tests/feed.stet -o tmp/feed

# Takes a number of posts with a mix, and the counts that it should print.
check_counts() {
  printed=$(tmp/feed $1 each_wake)
  [ "$printed" = "$2, next at 2027-03-26T12:10:00.000Z" ] ||
    { echo "The feed \`$1\` should have $2, but printed: $printed"; exit 1; }
}

check_counts '100000 all_watched' '584973 refreshes, 1024973 reports'
check_counts '10000 all_watched' '92457 refreshes, 102456 reports'
check_counts '100000 half_quiet' '292494 refreshes, 1024971 reports'
