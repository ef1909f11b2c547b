#!/bin/sh
# Runs `sync --ignore` on a real disk, with busy, odd and many ignored things.
set -eu

latin=$(printf 'caf\351')
sync_folders() {
  timeout 120 "$PROGRAM" sync studio gallery --ignore '.*' --ignore '*.tmp' --ignore "$latin" > out
}

mkdir -p studio/spring/.thumbs studio/old gallery
echo old | tee studio/spring/list studio/old/list "studio/$latin" > studio/spring/.thumbs/heron
mkfifo studio/pipe.tmp
ln -s .. studio/.link

# This is written to all through the first sync, so its new folder waits.
(for _ in $(seq 1200); do echo line; sleep 0.1; done >> studio/spring/log.tmp) &
writer=$!
trap 'kill "$writer" 2> /dev/null || true' EXIT
code=0
sync_folders 2> err || code=$?
kill "$writer"
test $code = 1
test "$(cat err)" = "alike: studio/spring: still changing"
test "$(cat out)" = "copied old to gallery
copied old/list to gallery"
sync_folders
test "$(cat out)" = "copied spring to gallery
copied spring/list to gallery"

echo litter > studio/old/.DS_Store
mv gallery/spring gallery/summer
rm -r gallery/old
sync_folders
test "$(cat out)" = "renamed spring to summer in studio
deleted old/list in studio"
test -f studio/summer/.thumbs/heron
sync_folders
test ! -s out
rm studio/old/.DS_Store
sync_folders
test "$(cat out)" = "deleted old in studio"

# Work that grows faster than the litter does runs into the time limit.
mkdir studio/shows
(cd studio/shows && seq 10000 | xargs mkdir)
cp -r studio/shows gallery
(cd gallery/shows && seq 10000 | sed 's|$|/.DS_Store|' | xargs touch)
sync_folders
test ! -s out
rm -r studio/shows
sync_folders
test ! -s out
test ! -e studio/shows
rm gallery/shows/*/.DS_Store
sync_folders
test "$(grep -c '^deleted ' out)" = 10001
test ! -e gallery/shows
