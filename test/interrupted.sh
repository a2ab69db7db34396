#!/bin/sh
# Stops the built program, $PROGRAM, as it walks, and checks that the place for its PNG is untouched.
set -u

mkdir pictures
echo old > pictures/old.png
for signal in TERM KILL; do
  for name in old new; do
    timeout -s $signal 1 "$PROGRAM" run RLR -n 1e15 --png pictures/$name.png && exit 1
  done
done

[ "$(ls -A pictures)" = old.png ] && [ "$(cat pictures/old.png)" = old ] && exit 0
ls -lA pictures
exit 1
