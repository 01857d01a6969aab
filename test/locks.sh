#!/bin/sh
# Traces each command through each kind of thing that it has to say, and checks that it writes
# nothing to its output or its log while it has a lock. Any such write could wait for a reader.
set -eu
. "$(dirname "$0")/helpers.sh"
skip_without_strace

traced() {
  { strace -o trace -e flock,close,write,writev "$PROGRAM" "$@" 2>&1 || true; } | cat > said
  test -s said
  awk -F '[(,)]' -v command="$*" '
    /^flock.*LOCK_(EX|SH).* = 0$/ { held[$2] = 1 }
    /^flock.*LOCK_UN/ || /^close/ { delete held[$2] }
    /^writev?\([12],/ { wrote = 1; for (lock in held) { print command ": " $0; exit 1 } }
    END { if (!wrote) exit 1 }
  ' trace >&2 || touch failed
}

decay() { printf decay | dd of="$1" bs=1 seek="$2" conv=notrunc status=none; }

mkdir c s broken
head -c 1000 /dev/urandom > picture
for name in a b d maps/e maps/f; do "$PROGRAM" c pack $name.scan picture Delft; done
echo rotten > c/bad.scan

traced c pack a.scan picture Delft
traced c enroll
traced c enroll --block-size 100
traced s refresh --from c --new
"$PROGRAM" s edit a.scan Leiden
"$PROGRAM" c edit b.scan Gouda
traced s refresh --from c
traced s refresh --from c --overrule a.scan b.scan

decay c/a.scan 100
decay c/.recaption/b.scan 0
rm -r c/d.scan c/maps
ln -s nowhere broken/a.scan
traced c audit
traced c edit a.scan Gouda
traced c enroll --block-size 200
traced s refresh --from c
traced c repair
traced c repair --spare broken --spare s

test ! -e failed
