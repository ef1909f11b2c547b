#!/bin/sh
# Runs `sync` on a real disk, with the names and kinds of file that a fake one may get wrong.
set -eu

mkdir studio gallery
long=$(printf '%0251d.txt' 0)
latin=$(printf 'caf\351')
lines=$(printf 'two\nlines')
for name in "$long" "$latin" "$lines" -rf; do echo old > "studio/$name"; done
"$PROGRAM" sync studio gallery
diff -r -x .alike studio gallery

echo studio > "studio/$long"
echo gallery > "gallery/$long"
echo edit > "gallery/$latin"
rm "gallery/$lines"
"$PROGRAM" sync studio gallery
diff -r -x .alike studio gallery
test "$(cat studio/* | sort | tr '\n' ' ')" = "edit gallery old studio "

mkfifo studio/pipe
ln -s .. studio/link
"$PROGRAM" sync studio gallery > out
test "$(grep -c '^skipped: ' out)" = 2
test ! -e gallery/pipe
test ! -e gallery/link
