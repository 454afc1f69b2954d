#!/bin/sh
# Runs README.md's help desk as a user would, and checks that it prints what's shown there.
set -e

package=$PWD
project=$(mktemp -d)
trap 'rm -rf "$project"' EXIT
cd "$project"

# Prints the first block of a language under the heading Calendars.
block() {
  sed -n '/^## Calendars$/,$p' "$package/README.md" | sed -n "/^\`\`\`$1\$/,/^\`\`\`\$/p" |
    sed '1d; /^```$/,$d'
}

stet new . tool empty
stet add "$package" local/expiry
block stet >src/main.stet
block text >shown
stet run src/main.stet >printed
test -s shown
diff shown printed
