#!/bin/sh
# Runs `watch` with real inotify, inodes, open files and signals.
set -eu

start() {
  timeout --foreground 55 "$PROGRAM" watch studio link >> out 2>> err &
  watcher=$!
}

stop() {
  kill "$watcher"
  wait "$watcher" || test $? = 143
}

eventually() {
  for _ in $(seq 200); do
    if "$@" > /dev/null 2>&1; then return; fi
    sleep 0.1
  done
  echo "never came true: $*"
  cat out err
  exit 1
}

mkdir -p studio/spring studio/donors gallery
ln -s gallery link
for name in spring/list spring/prices donors/gifts ledger old; do echo old > "studio/$name"; done
touch studio/donors/.restricted
start
trap 'kill "$watcher" 2> /dev/null || true' EXIT
eventually diff -r -x .alike -x donors studio gallery

# A file that someone has open isn't replaced under them.
exec 3>> gallery/ledger
echo studio > studio/ledger
eventually grep 'in use' err
echo gallery >&3
exec 3>&-
eventually grep gallery studio/ledger
eventually sh -c 'grep studio gallery/ledger*conflict*'
stop

# While it's down, a folder and a file are renamed, and an inode is free to be reused.
mv studio/spring studio/summer
echo edit > gallery/spring/list
mv gallery/spring/prices gallery/costs
echo more >> gallery/costs
rm studio/old
echo new > studio/unrelated
echo edit > gallery/old
start
eventually diff -r -x .alike -x donors studio gallery
test "$(cat studio/summer/list studio/old studio/unrelated | tr '\n' ' ')" = "edit edit new "
grep -qx 'renamed summer/prices to costs in studio' out
eventually grep 'copied unrelated' out

# Nothing bounces back.
cp out before
sleep 3
stop
cmp before out
test ! -e gallery/donors
test ! -e gallery/spring
