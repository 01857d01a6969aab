#!/bin/sh
# Kills a real change of block size at each of its writes, syncs and renames in turn. Each record is
# then the old one or the new one, the next run finishes, and no master's file has been touched.
set -eu
. "$(dirname "$0")/helpers.sh"
skip_without_strace

stamps() { stat -c '%i %s %y %z' c/a.scan c/maps/b.scan; }

mkdir c
head -c 2500000 /dev/urandom > picture
"$PROGRAM" c pack a.scan picture Delft
"$PROGRAM" c pack maps/b.scan picture Leiden
"$PROGRAM" c enroll --block-size 4096 > /dev/null
mv c/.recaption new
"$PROGRAM" c enroll > /dev/null
cp -a c/.recaption old
before=$(stamps)

put_old_records_back() { rm -rf c/.recaption && cp -a old c/.recaption; }

check_killed_change() {
  for name in a.scan maps/b.scan; do
    cmp -s c/.recaption/$name old/$name || cmp c/.recaption/$name new/$name
  done

  test "$("$PROGRAM" c audit)" = '2 masters checked, 2 sound'
  "$PROGRAM" "$@" > /dev/null
  for name in a.scan maps/b.scan; do cmp c/.recaption/$name new/$name; done
}

for call in pwrite64 fsync '/^rename'; do
  kill_at_each "$call" put_old_records_back check_killed_change c enroll --block-size 4096
  test $kills -gt 0
done

test "$(stamps)" = "$before"
