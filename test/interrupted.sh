#!/bin/sh
# Stops the built program, $PROGRAM, as it walks, and checks that the place for its PNG is untouched.
. "$(dirname "$0")/helpers.sh"

mkdir pictures
echo old > pictures/old.png
for signal in TERM KILL; do
  for name in old new; do
    last_command="ants run RLR -n 1e15 --png pictures/$name.png"
    timeout -s $signal 1 "$PROGRAM" run RLR -n 1e15 --png pictures/$name.png && fail "it ended"
  done
done

[ "$(ls -A pictures)" = old.png ] || fail "the folder has $(ls -A pictures)"
[ "$(cat pictures/old.png)" = old ] || fail "the old picture has changed"
