#!/bin/sh
# Runs the example in README.md, and checks that it prints what's shown there.
set -eu

sed -n '/^```console$/,/^```$/p' "$(dirname "$0")/../README.md" | grep -v '^```' > shown
grep -q '^\$ recaption' shown

recaption() { "$PROGRAM" "$@"; }

mkdir empty
sed -n 's/^\$ //p' shown | while IFS= read -r command; do
  printf '$ %s\n' "$command"
  (cd empty && eval "$command") 2>&1 || true
done | diff shown -
