#!/bin/sh
# Runs README.md's examples as a user would, and checks that each prints what's shown there.
set -e

package=$PWD
project=$(mktemp -d)
trap 'rm -rf "$project"' EXIT
cd "$project"

# Takes a language and a heading, and prints the first block of that language under it.
block() {
  sed -n "/^## $2\$/,\$p" "$package/README.md" | sed -n "/^\`\`\`$1\$/,/^\`\`\`\$/p" |
    sed '1d; /^```$/,$d'
}

# Takes a heading, and checks that the example under it prints the text that's shown there.
prints_as_shown() {
  block stet "$1" >src/main.stet
  block text "$1" >shown
  stet run src/main.stet >printed && test -s shown && diff shown printed
}

stet new . tool empty
stet add "$package" local/expiry
for heading in 'Calendars' 'Quiet values' 'Large tables' 'Servers and web pages'; do
  prints_as_shown "$heading"
done

# The countdown runs on the real clock, and rightly skips a line if a busy machine holds it up for a
# second. So it gets a second try.
prints_as_shown 'Getting started' || prints_as_shown 'Getting started'

# Building the table, drawing it and editing a row take under a second. The machine may be busy with
# other scripts, so it gets three tries.
block stet 'Large tables' >src/main.stet
stet build -o tmp/table
timeout 1 tmp/table || timeout 1 tmp/table || timeout 1 tmp/table ||
  { echo "README.md's large table takes over a second."; exit 1; }
