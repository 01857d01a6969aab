#!/bin/sh
# Checks the permissions of records and folders on a real disk that has POSIX ACLs.
set -eu

# `acl FILE` prints a file's ACL, and `acl FILE KIND ENTRY...` sets it. An entry is TAG:RIGHTS:ID.
acl() {
  python3 - "$@" << 'END'
import os, struct, sys
tags = {"owner": 1, "user": 2, "own_group": 4, "group": 8, "mask": 16, "others": 32}
path, *rest = sys.argv[1:]
if rest:
    entries = [(entry + ":-1").split(":") for entry in rest[1:]]
    packed = [struct.pack("<HHi", tags[entry[0]], int(entry[1]), int(entry[2])) for entry in entries]
    os.setxattr(path, "system.posix_acl_" + rest[0], struct.pack("<I", 2) + b"".join(packed))
elif "system.posix_acl_access" in os.listxattr(path):
    print(os.getxattr(path, "system.posix_acl_access").hex())
END
}

umask 022
mkdir c s
if ! acl c default owner:7 user:7:1234 own_group:5 mask:7 others:5 2> /dev/null; then
  echo 'python3 or ACLs are not available' > "$SKIP_FILE"
  exit 0
fi

# Whatever is made in c lets in the user 1234, but the loans are for 4321 alone.
echo pixels > picture
"$PROGRAM" c pack loans/a.scan picture Delft
"$PROGRAM" c pack b.scan picture Gouda
acl c/loans access owner:7 user:7:4321 own_group:0 mask:7 others:0
acl c/loans/a.scan access owner:6 user:4:4321 own_group:0 mask:4 others:0
acl c/b.scan access owner:6 own_group:4 others:0
folder=$(acl c/loans)
master=$(acl c/loans/a.scan)

check() {
  for top in "$1" "$1/.recaption"; do
    test "$(acl "$top/loans")" = "$folder"
    test "$(acl "$top/loans/a.scan")" = "$master"
    test "$(acl "$top/b.scan")$(stat -c %a "$top/b.scan")" = 640
  done
}

"$PROGRAM" c enroll > /dev/null
check c
"$PROGRAM" c edit loans/a.scan 'Lent by X'
check c
"$PROGRAM" s refresh --from c --new > /dev/null
check s
rm -r c/loans c/b.scan c/.recaption/loans
"$PROGRAM" c repair --spare s b.scan loans/a.scan > /dev/null
check c
