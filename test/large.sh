#!/bin/sh
# Takes a 512 MiB scan through every command, with edits and an audit at the same time.
set -eu

size=536870912
mkdir c
head -c $size /dev/urandom > picture
"$PROGRAM" c pack a.scan picture Delft
"$PROGRAM" c enroll > /dev/null
cp -a c spare

"$PROGRAM" c edit a.scan Gouda & first=$!
"$PROGRAM" c edit a.scan Leiden & second=$!
"$PROGRAM" c audit > /dev/null
wait $first
wait $second
caption=$("$PROGRAM" c show a.scan)
test "$caption" = Gouda || test "$caption" = Leiden

printf 'some rotten bytes' | dd of=c/a.scan bs=1M seek=300 conv=notrunc status=none
"$PROGRAM" c audit > audit || test $? = 1
grep -qx 'a.scan: damage: picture block 299' audit

# Without its record, the damaged scan gets no new checksums.
mv c/.recaption/a.scan record
if "$PROGRAM" c enroll 2> /dev/null || "$PROGRAM" c repair > /dev/null; then exit 1; fi
test ! -e c/.recaption/a.scan
mv record c/.recaption/a.scan

"$PROGRAM" c repair --spare spare > /dev/null
test "$("$PROGRAM" c show a.scan)" = "$caption"
cmp -i 48:0 -n $size c/a.scan picture

# With smaller blocks, a master and a spare that have decayed in the same MiB still make a whole.
test "$("$PROGRAM" c enroll --block-size 4096)" = 'a.scan: block size changed from 1048576 to 4096'
printf 'some rotten bytes' | dd of=c/a.scan bs=4096 seek=1 conv=notrunc status=none
printf 'some rotten bytes' | dd of=spare/a.scan bs=4096 seek=200 conv=notrunc status=none
"$PROGRAM" c repair --spare spare > /dev/null
cmp -i 48:0 -n $size c/a.scan picture
