#!/bin/sh
# Times an idle round with 100,000 versions against one with none. There are no other files to hide
# the cost. Run it in an empty folder, with $PROGRAM set to the built program's whole path.
set -eu

for pair in none many; do
  mkdir -p $pair/studio/loans $pair/gallery
  touch $pair/studio/loans/.restricted
done

mkdir many/studio/shows
seq 100000 | (cd many/studio/shows && split -l 1 -a 5)
cp -r many/studio/shows many/gallery
"$PROGRAM" sync many/studio many/gallery > out
rm -r many/studio/shows
for pair in none many; do "$PROGRAM" sync $pair/studio $pair/gallery > out; done
test "$("$PROGRAM" history many/studio many/gallery | wc -l)" = 100000

nanoseconds() {
  start=$(date +%s%N)
  for _ in $(seq 20); do "$PROGRAM" sync "$1/studio" "$1/gallery" > /dev/null; done
  echo $(($(date +%s%N) - start))
}

sync
none=0
many=0
for _ in $(seq 100); do
  none=$((none + $(nanoseconds none)))
  many=$((many + $(nanoseconds many)))
done

echo "an idle round takes $((none / 2000000)) us with no versions, and $((many / 2000000)) us with 100,000"
test $((many * 10)) -le $((none * 11))
