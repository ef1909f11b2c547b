#!/bin/sh
# Runs `sync` on a wide tree, a deep one and a large file. Work that grows faster than the tree does
# runs into the time limit.
set -eu

sync_folders() { timeout 120 "$PROGRAM" sync studio gallery > out; }

mkdir studio
for show in $(seq 400); do
  mkdir "studio/$show"
  seq 100 | (cd "studio/$show" && split -l 1)
done
cp -r studio gallery
mkdir -p "studio/$(printf 'deep/%.0s' $(seq 400))"
head -c 100M /dev/urandom > studio/video
sync_folders
diff -r -x .alike studio gallery

mkdir gallery/past
mv gallery/[0-9]* gallery/past
sync_folders
test "$(grep -c '^renamed ' out)" = 400
test "$(wc -l < out)" = 400

rm -r studio/*
sync_folders
test "$(ls -A gallery)" = .alike
test "$("$PROGRAM" history studio gallery | wc -l)" = 40001

# The large file is the first to be deleted.
timeout 120 "$PROGRAM" restore studio gallery 1-1001 > out
test "$(wc -c < gallery/video)" = 104857600
timeout 120 "$PROGRAM" forget studio gallery 1-40001 > out
test "$(du -sm gallery/.alike | cut -f 1)" -lt 20
