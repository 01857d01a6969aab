#!/bin/sh
# Runs each command of the built program on a real disk.
set -eu

mkdir -p c/maps
head -c 3000000 /dev/urandom > picture
"$PROGRAM" c pack maps/a.scan picture 'Delft'
test "$("$PROGRAM" c show maps/a.scan)" = 'Delft'
tail -c +49 c/maps/a.scan | head -c 3000000 | cmp - picture

"$PROGRAM" c enroll
test "$("$PROGRAM" c audit)" = '1 master checked, 1 sound'

chmod 440 c/maps/a.scan
"$PROGRAM" c edit maps/a.scan 'Gezicht op Delft'
test "$("$PROGRAM" c show maps/a.scan)" = 'Gezicht op Delft'
test "$(stat -c %a c/maps/a.scan)" = 440
tail -c +49 c/maps/a.scan | head -c 3000000 | cmp - picture
"$PROGRAM" c audit > /dev/null

# A vanished folder comes back from an older spare, with the newer caption and the same mode.
cp -a c spare
"$PROGRAM" c edit maps/a.scan 'Delft, 1660'
cp c/maps/a.scan expected
rm -rf c/maps
"$PROGRAM" c repair --spare spare > /dev/null
cmp c/maps/a.scan expected
test "$(stat -c %a c/maps/a.scan)" = 440

# With its record gone too, the collection is empty, and a master comes back only by its name.
mkdir new
if "$PROGRAM" new repair --spare c > /dev/null 2> errors; then exit 1; fi
grep -q 'no masters were found' errors
"$PROGRAM" new repair --spare c maps/a.scan > /dev/null
cmp new/maps/a.scan expected
"$PROGRAM" new audit > /dev/null

# A spare inside the collection is refused, even by way of a link.
ln -s c/maps link
if "$PROGRAM" c repair --spare link 2> errors; then exit 1; fi
grep -q 'apart from the collection' errors

# An edit gives way to a program that has the master open for writing.
chmod 640 c/maps/a.scan
"$PROGRAM" c edit maps/a.scan Gouda 3>> c/maps/a.scan 2> errors || test $? = 2
cmp c/maps/a.scan expected
"$PROGRAM" c audit > /dev/null

# A caption is stored byte for byte, even if it isn't UTF-8.
latin1=$(printf 'Caf\351')
"$PROGRAM" c edit maps/a.scan "$latin1"
test "$("$PROGRAM" c show maps/a.scan)" = "$latin1"
