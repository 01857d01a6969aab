#!/bin/sh
# Packs a real picture that another program is writing, and then ones that are finished.
set -eu
. "$(dirname "$0")/helpers.sh"

is_refused() {
  status=0
  "$@" 2> /dev/null || status=$?
  test $status = 2 && test -z "$(ls -A c)"
}

mkdir c scanner
head -c 3000000 /dev/urandom > whole
ln -s scanner/picture link

# The writer has got a third of the way.
exec 3> scanner/picture
head -c 1000000 whole >&3
is_refused "$PROGRAM" c pack a.scan scanner/picture Delft
is_refused "$PROGRAM" c pack a.scan link Delft
tail -c +1000001 whole >&3
exec 3>&-

# It's overwritten once a part has been copied, and its modified time is put back.
if has_strace; then
  touch -r scanner/picture before
  is_refused strace -f -o /dev/null -e inject=pwrite64:delay_enter=3s:when=1 \
    "$PROGRAM" c pack a.scan scanner/picture Delft & pack=$!
  for _ in $(seq 200); do test -e c/.recaption-draft || sleep 0.05; done
  head -c 3000000 /dev/urandom | dd of=scanner/picture conv=notrunc status=none
  touch -r before scanner/picture
  wait $pack
  cp whole scanner/picture
fi

mkfifo fifo
timeout 20 sh -c 'cat whole > fifo' &
{
  "$PROGRAM" c pack fifo.scan fifo Delft
  "$PROGRAM" c pack link.scan link Delft
  "$PROGRAM" c pack stdin.scan /dev/stdin Delft < whole
  "$PROGRAM" c pack descriptor.scan /dev/fd/4 Delft 4< whole
  cat whole | "$PROGRAM" c pack pipe.scan /dev/stdin Delft
} 2> errors

test ! -s errors
for master in c/*.scan; do cmp -i 48:0 -n 3000000 "$master" whole; done
