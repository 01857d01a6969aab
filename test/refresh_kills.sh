#!/bin/sh
# Kills a real refresh at each of its writes, syncs, renames and removals in turn. The spare then
# has the old file or the new one, its audit blames nothing new, and the next refresh finishes.
set -eu
. "$(dirname "$0")/helpers.sh"
skip_without_strace

blame() { "$PROGRAM" "$1" audit 2> /dev/null | grep -e damage -e outside || true; }

mkdir c empty
head -c 2500000 /dev/urandom > picture
"$PROGRAM" c pack a.scan picture Untitled
"$PROGRAM" c enroll > /dev/null
for spare in older damaged rival; do cp -a c $spare; done
printf 'some rotten bytes' | dd of=damaged/a.scan bs=1M seek=1 conv=notrunc status=none
"$PROGRAM" rival edit a.scan Leiden
"$PROGRAM" c edit a.scan Delft
cp -a c c_before

copy_spare() { rm -rf s && cp -a $spare s; }

check_killed_refresh() {
  if cmp -s s/a.scan c/a.scan; then
    test -z "$(blame s)"
  else
    if test $spare = empty; then test ! -e s/a.scan; else cmp s/a.scan $spare/a.scan; fi
    test "$(blame s)" = "$(blame $spare)"
  fi

  "$PROGRAM" "$@" > /dev/null
  cmp s/a.scan c/a.scan
  "$PROGRAM" s audit > /dev/null
  test ! -e s/.recaption-draft
}

for spare in empty older damaged rival; do
  case $spare in
    empty) set -- s refresh --from c --new ;;
    rival) set -- s refresh --from c --overrule a.scan ;;
    *) set -- s refresh --from c ;;
  esac

  for call in pwrite64 fsync '/^rename' '/^unlink'; do
    kill_at_each "$call" copy_spare check_killed_refresh "$@"
    test $kills -gt 0 || test "$call" = '/^unlink'
    diff -r s c
  done
done

diff -r c c_before
