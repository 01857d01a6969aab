#!/bin/sh
# Pipes a repair of 2,000 missing masters into a loop that audits each.
set -eu

mkdir c s
echo small > picture
"$PROGRAM" c pack a.scan picture Delft
"$PROGRAM" c enroll > /dev/null
mv c/a.scan master
mv c/.recaption/a.scan record
for first in 1 501 1001 1501; do
  tee $(seq -f s/%g.scan $first $((first + 499))) < master > /dev/null
  tee $(seq -f c/.recaption/%g.scan $first $((first + 499))) < record > /dev/null
done

# The time limit is only there to end a hang.
timeout 240 sh -c '
  "$PROGRAM" c repair --spare s | while IFS=: read -r name _; do
    case $name in *.scan) "$PROGRAM" c audit "$name" ;; esac
  done
' > /dev/null

test "$("$PROGRAM" c audit)" = '2,000 masters checked, 2,000 sound'
