#!/bin/sh
# Pipes a repair of 2,000 missing masters into a loop that audits each.
set -eu

mkdir c
echo small > picture
"$PROGRAM" c pack 1.scan picture Delft
"$PROGRAM" c enroll > /dev/null
mkdir s
for folder in c/.recaption s; do
  case $folder in s) original=c/1.scan ;; *) original=c/.recaption/1.scan ;; esac
  tee $(seq -f "$folder/%g.scan" 2 500) < $original > /dev/null
  for first in 501 1001 1501; do
    tee $(seq -f "$folder/%g.scan" $first $((first + 499))) < $original > /dev/null
  done
done

mv c/1.scan s
timeout 50 sh -c '
  "$PROGRAM" c repair --spare s | while IFS=: read -r name _; do
    case $name in *.scan) "$PROGRAM" c audit "$name" ;; esac
  done
' > /dev/null

test "$("$PROGRAM" c audit)" = '2,000 masters checked, 2,000 sound'
