#!/bin/sh
# Starts a slow pack, with a subfolder as its collection, just before an edit there renames its
# draft. Each master has to end with its own picture.
set -eu
. "$(dirname "$0")/helpers.sh"
skip_without_strace

mkdir c
head -c 100000 /dev/urandom > picture
"$PROGRAM" c pack maps/a.scan picture Delft
"$PROGRAM" c enroll > /dev/null

# An edit's first rename is its record's.
strace -f -o /dev/null -e 'inject=/^rename:delay_enter=1000000:when=1' \
  "$PROGRAM" c edit maps/a.scan Gouda & edit=$!
sleep 0.5
{ printf 'another'; sleep 1.5; printf ' picture'; } \
  | "$PROGRAM" c/maps pack b.scan /dev/stdin Leiden & pack=$!

wait $edit
cmp -i 48:0 -n 100000 c/maps/a.scan picture
wait $pack
test "$("$PROGRAM" c show maps/a.scan)" = Gouda
test "$("$PROGRAM" c show maps/b.scan)" = Leiden
