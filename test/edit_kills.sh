#!/bin/sh
# Kills a real edit at each of its writes, syncs and renames in turn. The audit may then see only an
# interrupted edit, and a repair has to leave the old master or the new one.
set -eu
. "$(dirname "$0")/helpers.sh"
skip_without_strace

mkdir old
head -c 2500000 /dev/urandom > picture
"$PROGRAM" old pack a.scan picture Delft
"$PROGRAM" old enroll > /dev/null
cp -a old new
"$PROGRAM" new edit a.scan Gouda

copy_old() { rm -rf c && cp -a old c; }

check_killed_edit() {
  "$PROGRAM" c audit > audit || test $? = 1
  cat audit >> audits
  "$PROGRAM" c repair > /dev/null
  if grep -q 'interrupted edit' audit; then
    cmp c/a.scan new/a.scan
  else
    cmp -s c/a.scan old/a.scan || cmp c/a.scan new/a.scan
  fi

  "$PROGRAM" c audit > /dev/null
  test ! -e c/.recaption-draft
}

for call in pwrite64 fsync '/^rename'; do
  kill_at_each "$call" copy_old check_killed_edit c edit a.scan Gouda
  test $kills -gt 0
done

if grep -v -e 'interrupted edit' -e '^1 master checked' audits; then exit 1; fi
grep -q 'as it was before' audits
grep -q 'already has it' audits
