#!/bin/sh
# Runs README.md's example of the weekly job, which has to print just what's shown there.
set -eu

# Prints the lines of that section's code blocks in this language.
blocks() {
  sed -n '/^## The weekly job/,/^## Commands/p' "$(dirname "$0")/../README.md" |
    sed -n "/^\`\`\`$1/,/^\`\`\`\$/p" | grep -v '^```'
}

calloff() { "$PROGRAM" "$@"; }

blocks sh > example
blocks text > shown
. ./example > printed
diff shown printed
