#!/bin/sh
# Refreshes a spare on a real disk, with a 256 MiB scan and with other commands at the same time.
set -eu

umask 022
mkdir c s
head -c 268435456 /dev/urandom > picture
"$PROGRAM" c pack maps/a.scan picture Delft
"$PROGRAM" c enroll > /dev/null
rm picture

# A new copy gets the collection's mode less the umask, and a later one keeps the spare's.
chmod 660 c/maps/a.scan
"$PROGRAM" s refresh --from c --new > /dev/null
test "$(stat -c %a s/maps/a.scan)" = 640
chmod 440 s/maps/a.scan
printf 'some rotten bytes' | dd of=c/maps/a.scan bs=1M seek=200 conv=notrunc status=none
"$PROGRAM" s refresh --from c > report || test $? = 1
grep -qx 'maps/a.scan: damage: picture block 199' report
"$PROGRAM" c repair --spare s > /dev/null

# Each refresh may come before the edit or after it. The swapped one does no harm.
"$PROGRAM" c edit maps/a.scan Gouda & edit=$!
{ "$PROGRAM" c refresh --from s > swapped || test $? = 1; } & swapped=$!
"$PROGRAM" s refresh --from c > /dev/null
wait $edit
wait $swapped
grep -q ' 0 copied$' swapped

"$PROGRAM" s refresh --from c > /dev/null
test "$("$PROGRAM" s show maps/a.scan)" = Gouda
test "$(stat -c %a s/maps/a.scan)" = 440
diff -r s c
