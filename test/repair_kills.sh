#!/bin/sh
# Kills a real repair at each of its writes, syncs and renames in turn. The master is then as it was
# or whole, the spare hasn't changed, and the next repair ends with the newest caption.
set -eu

if ! strace -o /dev/null true 2> /dev/null; then
  echo 'strace is not available' > "$SKIP_FILE"
  exit 0
fi

# Runs the program, and kills it at the given use of a system call.
kill_at() {
  inject="inject=$1:signal=KILL:when=$2"
  shift 2
  strace -f -o /dev/null -e "$inject" "$PROGRAM" "$@" > /dev/null
}

decay() { printf 'some rotten bytes' | dd of="$1" bs=1M seek=1 conv=notrunc status=none; }

mkdir spare
head -c 2500000 /dev/urandom > picture
"$PROGRAM" spare pack a.scan picture Untitled
"$PROGRAM" spare enroll > /dev/null
cp -a spare spare_before
cp -a spare old
"$PROGRAM" old edit a.scan Delft
cp -a old new
"$PROGRAM" new edit a.scan Gouda

# An edit's second rename is the master's.
cp -a old interrupted
if kill_at '/^rename' 2 interrupted edit a.scan Gouda; then exit 1; fi
"$PROGRAM" interrupted audit | grep -q 'as it was before'
decay interrupted/a.scan

cp -a new unrecorded
rm -r unrecorded/.recaption
decay unrecorded/a.scan

cp -a new put_back
cp spare/a.scan put_back/a.scan

for trouble in interrupted unrecorded put_back; do
  for call in pwrite64 fsync '/^rename'; do
    count=1
    while
      rm -rf c && cp -a $trouble c
      ! kill_at "$call" $count c repair --spare spare
    do
      "$PROGRAM" c audit > audit || test $? = 1
      if cmp -s c/a.scan $trouble/a.scan; then
        if grep -q ' 1 sound' audit; then exit 1; fi
      else
        cmp -s c/a.scan new/a.scan || { test $trouble = interrupted && cmp c/a.scan old/a.scan; }
        if grep -v -e 'interrupted edit' -e '^1 master checked' audit; then exit 1; fi
      fi

      "$PROGRAM" c repair --spare spare > /dev/null
      cmp c/a.scan new/a.scan
      cmp c/.recaption/a.scan new/.recaption/a.scan
      test ! -e c/.recaption-draft
      count=$((count + 1))
      test "$count" -lt 100
    done

    test "$count" -gt 1
    cmp c/a.scan new/a.scan
  done
done

diff -r spare spare_before
