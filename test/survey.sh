#!/bin/sh
# Surveys thousands of tables with the built program, $PROGRAM.
set -eu

fail() {
  echo "$1"
  exit 1
}

# Of the 4,096 strings of 12 turns, the half that start with R are listed.
"$PROGRAM" survey --colors 12 > rows 2> summary
grep -q '^2,048 tables: .* 214 highway, 1 loop' summary || fail "wrong summary: $(cat summary)"
listed=$(awk '$6 ~ /^R[RL]*$/ { print $6 }' rows | sort -u | wc -l)
[ "$listed" -eq 2048 ] || fail "$listed rules were listed"
grep -q '^highway  *1968  *16,0 .* RRLLLRLRLRRL$' rows || fail "a known highway is missing"

# The smallest limit leaves room for only one ant at a time, and has to give the same rows.
"$PROGRAM" survey --colors 2 --states 2 --steps 1e5 --pictures > many 2> summary
"$PROGRAM" survey --colors 2 --states 2 --steps 1e5 --pictures --memory 32M > one 2> summary
cmp many one

# So does a tight limit, on ants that are followed far enough to be watched for the longest periods.
"$PROGRAM" survey --colors 4 --all-turns --steps 1e8 > roomy 2> summary
"$PROGRAM" survey --colors 4 --all-turns --steps 1e8 --memory 64M > tight 2> summary
cmp roomy tight
