#!/bin/sh
# Has the built program, $PROGRAM, survey a family in which one ant outgrows the memory limit.
set -u

fail() {
  echo "$1"
  cat rows errors
  exit 1
}

"$PROGRAM" survey --colors 4 --all-turns --steps 1e8 --memory 32M > rows 2> errors
code=$?
[ "$code" -eq 3 ] || fail "the exit code was $code"
grep -q '^too-big  *-  *- .* URRR$' rows || fail "URRR isn't marked too-big"
grep -q '^136 tables: .* 1 too-big$' errors || fail "the survey didn't go on to its end"
grep -qx 'ants: the ants marked too-big need more than --memory 32M' errors || fail "no message"
