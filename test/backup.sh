#!/bin/sh
# Restores a side with real tools, on a disk that reuses its inodes.
set -eu

mkdir studio gallery
echo old | tee studio/list.txt studio/heron.tif > studio/later
"$PROGRAM" sync studio gallery > out

for way in tar emptied cp linked; do
  tar cf backup.tar --exclude '*.tif' gallery
  if test $way = linked; then cp -al gallery backup; else cp -a gallery backup; fi
  rm backup/heron.tif
  case $way in
    tar) rm -r gallery && tar xf backup.tar ;;
    emptied) rm -r gallery/* gallery/.alike && tar xf backup.tar ;;
    cp) rm -r gallery && cp -a backup gallery ;;
    linked) rm -r gallery && mv backup gallery ;;
  esac
  rm -rf backup
  test "$("$PROGRAM" sync studio gallery)" = "copied heron.tif to gallery"
done

# Taking a backup isn't restoring one.
cp -al gallery backup
rm gallery/later
test "$("$PROGRAM" sync studio gallery)" = "deleted later in studio"
