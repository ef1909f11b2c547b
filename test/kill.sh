#!/bin/sh
# Kills `sync` partway through a first copy on a real disk, and goes on working in the studio.
set -eu

mkdir -p studio/new studio/zoo gallery
seq 3000 | (cd studio/new && split -l 1 -d -a 4)
echo mine > studio/zoo/by-hand
sleep 1.1
"$PROGRAM" sync studio gallery > out &
syncing=$!
timeout 60 sh -c 'until test -e gallery/new/x0300; do sleep 0.001; done'
kill -9 "$syncing"
wait "$syncing" || true
test ! -e gallery/new/x2999

rm studio/new/x0001
echo edit > studio/new/x0002
mv studio/new/x0003 studio/new/renamed
rm gallery/new/x0004
mv studio/zoo/by-hand gallery/zoo
"$PROGRAM" sync studio gallery > out
diff -r -x .alike studio gallery
test "$(grep -v ' to gallery$' out)" = "renamed new/x0003 to new/renamed in gallery
deleted new/x0001 in gallery
copied zoo/by-hand to studio"
test "$(cat gallery/new/x0002 gallery/new/x0004 | tr '\n' ' ')" = "edit 5 "
test "$(ls gallery/.alike | tr '\n' ' ')" = "record versions "
