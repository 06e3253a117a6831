#!/bin/sh
# Checks that the example in README.md prints what's shown below it.
set -e

block() { sed -n "/^\`\`\`$1\$/,/^\`\`\`\$/p" README.md | sed '1d; $d'; }

printed=$(block stet | sh test/support/release.sh)
test "$printed" = "$(block text)"
