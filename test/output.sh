#!/bin/sh
# Sends the program's real standard output and standard error to files in the folders.
set -eu

mkdir studio gallery
echo old > studio/list.txt
(cd studio && timeout --foreground 6 "$PROGRAM" watch . ../gallery > alike.log 2>&1) || test $? = 124
test "$(sort studio/alike.log)" = "copied list.txt to gallery
skipped: alike.log is this program's output"
test ! -e gallery/alike.log

echo theirs > gallery/alike.log
"$PROGRAM" sync studio gallery > studio/alike.log 2> gallery/errors
test "$(cat studio/alike.log)" = "skipped: studio/alike.log is this program's output
skipped: gallery/errors is this program's output"
test "$(cat gallery/alike.log)" = theirs
test ! -e studio/errors
test -z "$("$PROGRAM" history studio gallery)"

# To a run that writes elsewhere, they're ordinary files, even if its own output has no name.
rm gallery/alike.log
exec 3> gone
rm gone
"$PROGRAM" sync studio gallery >&3 2>&-
diff -r -x .alike studio gallery
