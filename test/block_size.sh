#!/bin/sh
# Kills a real change of block size at each of its writes, syncs and renames in turn. Each record is
# then the old one or the new one, the next run finishes, and no master's file has been touched.
set -eu

if ! strace -o /dev/null true 2> /dev/null; then
  echo 'strace is not available' > "$SKIP_FILE"
  exit 0
fi

stamps() { stat -c '%i %s %y %z' c/a.scan c/maps/b.scan; }

mkdir c
head -c 2500000 /dev/urandom > picture
"$PROGRAM" c pack a.scan picture Delft
"$PROGRAM" c pack maps/b.scan picture Leiden
"$PROGRAM" c enroll --block-size 4096 > /dev/null
mv c/.recaption new
"$PROGRAM" c enroll > /dev/null
cp -a c/.recaption old
before=$(stamps)

for call in pwrite64 fsync '/^rename'; do
  count=1
  while
    rm -rf c/.recaption && cp -a old c/.recaption
    ! strace -f -o /dev/null -e "inject=$call:signal=KILL:when=$count" \
      "$PROGRAM" c enroll --block-size 4096 > /dev/null
  do
    for name in a.scan maps/b.scan; do
      cmp -s c/.recaption/$name old/$name || cmp c/.recaption/$name new/$name
    done

    test "$("$PROGRAM" c audit)" = '2 masters checked, 2 sound'
    "$PROGRAM" c enroll --block-size 4096 > /dev/null
    for name in a.scan maps/b.scan; do cmp c/.recaption/$name new/$name; done
    count=$((count + 1))
    test "$count" -lt 100
  done

  test "$count" -gt 1
done

test "$(stamps)" = "$before"
