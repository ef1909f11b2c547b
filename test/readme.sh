#!/bin/sh
# Runs the example in README.md, and checks that it prints what's shown there.
set -eu

sed -n 's/^    //p' "$(dirname "$0")/../README.md" > shown
test "$(grep -c '^\$ alike ' shown)" -gt 0

alike() { "$PROGRAM" "$@"; }

mkdir example
sed -n 's/^\$ //p' shown | while read -r command; do
  printf '$ %s\n' "$command"
  (cd example && eval "$command") 2>&1
done > printed
diff shown printed
