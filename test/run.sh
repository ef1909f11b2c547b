#!/bin/sh
# Runs `sync` on a real disk, with the names and kinds of file that a fake one may get wrong.
set -eu

mkdir studio gallery
long=$(printf '%0251d.txt' 0)
latin=$(printf 'caf\351')
lines=$(printf 'two\nlines')
for name in "$long" "$latin" "$lines" -rf; do echo old > "studio/$name"; done
"$PROGRAM" sync studio gallery
diff -r -x .alike studio gallery

echo studio > "studio/$long"
echo gallery > "gallery/$long"
echo edit > "gallery/$latin"
rm "gallery/$lines"
"$PROGRAM" sync studio gallery
diff -r -x .alike studio gallery
test "$(cat studio/* | sort | tr '\n' ' ')" = "edit gallery old studio "

mkfifo studio/pipe
ln -s .. studio/link
"$PROGRAM" sync studio gallery > out
test "$(grep -c '^skipped: ' out)" = 2
test ! -e gallery/pipe
test ! -e gallery/link

mkdir studio/donors backup
echo secret > studio/donors/gifts
touch studio/donors/.restricted
ln studio/donors/gifts studio/gifts
echo public > studio/poster
ln studio/poster backup/poster
"$PROGRAM" sync studio gallery > out
grep -qx 'skipped: studio/gifts may have another name in a restricted folder' out
test ! -e gallery/gifts
cmp studio/poster gallery/poster

mkdir -p studio/loans studio/.alike-draft-old
echo terms | tee studio/loans/terms > studio/.alike-draft-old/terms
"$PROGRAM" sync studio gallery > out
grep -qx 'skipped: studio/.alike-draft-old has a reserved name' out
echo 'Ask first.' > gallery/loans/.restricted
"$PROGRAM" sync studio gallery > out
grep -qx 'marked loans in studio' out
test -f studio/loans/.restricted
test ! -s studio/loans/.restricted
