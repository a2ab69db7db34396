#!/bin/sh
# Has the built program, $PROGRAM, survey a family in which one ant outgrows the memory limit. No
# smaller family has one that does so sooner, and this takes over a minute.
set -u

fail() {
  echo "$1"
  cat rows errors
  exit 1
}

"$PROGRAM" survey --colors 8 --steps 4e8 --memory 32M --latest 1000 > ranked 2> unranked &
"$PROGRAM" survey --colors 8 --steps 4e8 --memory 32M > rows 2> errors
code=$?
wait $!
ranked_code=$?
[ "$code" -eq 3 ] || fail "the exit code was $code"
grep -q '^too-big  *-  *-  *- .* RLLLLRRL$' rows || fail "RLLLLRRL isn't marked too-big"
grep -q '^128 tables: .* 1 too-big$' errors || fail "the survey didn't go on to its end"
grep -qx 'ants: the ants marked too-big need more than --memory 32M' errors || fail "no message"
[ "$ranked_code" -eq 3 ] || fail "with --latest, the exit code was $ranked_code"
grep -q '^ants: RLLLLRRL is too-big' unranked || fail "--latest doesn't name RLLLLRRL"
