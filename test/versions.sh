#!/bin/sh
# Undoes an `rm -r` on a real disk while `watch` runs, with real locks, modes, links and open files.
set -eu

alike() {
  command=$1
  shift
  "$PROGRAM" "$command" studio gallery "$@"
}

eventually() {
  for _ in $(seq 200); do
    if "$@" > /dev/null 2>&1; then return; fi
    sleep 0.1
  done
  echo "never came true: $*"
  cat out err
  exit 1
}

latin=$(printf 'caf\351')
mkdir -p studio/spring gallery
for name in spring/list "$latin" "$(printf '%0255d' 0)" poster; do echo "$name" > "studio/$name"; done
cp -r studio before
timeout --foreground 55 "$PROGRAM" watch studio gallery > out 2> err &
watcher=$!
trap 'kill "$watcher" 2> /dev/null || true' EXIT
eventually diff -r -x .alike before gallery
chmod 664 gallery/spring/list
touch -d 2020-01-01 gallery/spring/list
ln gallery/poster elsewhere

rm -r studio/*
eventually sh -c 'test "$(ls -A gallery)" = .alike'
echo later > elsewhere
test "$(alike history | grep -c '^[1-4] deleted .* in gallery, ')" = 4
test "$(alike history "$latin" | wc -l)" = 1
alike history spring --times | grep -Eqx '[1-4] [0-9-]{10} [0-9:]{8} deleted spring/list in gallery, 12 B'

test "$(umask 077 && alike restore 1-4 | grep -c '^restored ')" = 4
test "$(stat -c %a gallery/spring/list)" = 664
test gallery/spring/list -nt before/poster
eventually diff -r -x .alike before studio

exec 3>> gallery/poster
if alike restore 1-4 > restored 2> refused; then exit 1; fi
exec 3>&-
grep -q 'open for writing' refused
test "$(grep -c '^unchanged ' restored)" = 3

test "$(alike forget 1-4 | wc -l)" = 4
test -z "$(alike history)"
kill "$watcher"
wait "$watcher" || test $? = 143
test ! -s err
