#!/bin/sh
# Kills a real repair at each of its writes, syncs and renames in turn. The master is then as it was
# or whole, the spare hasn't changed, and the next repair ends with the newest caption.
set -eu
. "$(dirname "$0")/helpers.sh"
skip_without_strace

decay() { printf 'some rotten bytes' | dd of="$1" bs=1M seek=1 conv=notrunc status=none; }

mkdir spare
head -c 2500000 /dev/urandom > picture
"$PROGRAM" spare pack a.scan picture Untitled
"$PROGRAM" spare enroll > /dev/null
cp -a spare spare_before
cp -a spare old
"$PROGRAM" old edit a.scan Delft
cp -a old new
"$PROGRAM" new edit a.scan Gouda

# An edit's second rename is the master's.
cp -a old interrupted
if kill_at '/^rename' 2 interrupted edit a.scan Gouda; then exit 1; fi
"$PROGRAM" interrupted audit | grep -q 'as it was before'
decay interrupted/a.scan

cp -a new unrecorded
rm -r unrecorded/.recaption
decay unrecorded/a.scan

cp -a new put_back
cp spare/a.scan put_back/a.scan

copy_trouble() { rm -rf c && cp -a $trouble c; }

check_killed_repair() {
  "$PROGRAM" c audit > audit || test $? = 1
  if cmp -s c/a.scan $trouble/a.scan; then
    if grep -q ' 1 sound' audit; then exit 1; fi
  else
    cmp -s c/a.scan new/a.scan || { test $trouble = interrupted && cmp c/a.scan old/a.scan; }
    if grep -v -e 'interrupted edit' -e '^1 master checked' audit; then exit 1; fi
  fi

  "$PROGRAM" "$@" > /dev/null
  cmp c/a.scan new/a.scan
  cmp c/.recaption/a.scan new/.recaption/a.scan
  test ! -e c/.recaption-draft
}

for trouble in interrupted unrecorded put_back; do
  for call in pwrite64 fsync '/^rename'; do
    kill_at_each "$call" copy_trouble check_killed_repair c repair --spare spare
    test $kills -gt 0
    cmp c/a.scan new/a.scan
  done
done

diff -r spare spare_before
