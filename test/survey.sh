#!/bin/sh
# Surveys thousands of tables with the built program, $PROGRAM.
. "$(dirname "$0")/helpers.sh"

# Of the 4,096 strings of 12 turns, the half that start with R are listed.
ants 0 survey --colors 12
expect_line errors '2,048 tables: .* 214 highway, 1 loop.*'
expect_line out 'highway  *1968  *16,0 .* RRLLLRLRLRRL'
listed=$(awk '$6 ~ /^R[RL]*$/ { print $6 }' out | sort -u | wc -l)
[ "$listed" -eq 2048 ] || fail "$listed rules were listed"

# The smallest limit leaves room for only one ant at a time, and has to give the same rows.
ants 0 survey --colors 2 --states 2 --steps 1e5 --pictures
mv out roomy
ants 0 survey --colors 2 --states 2 --steps 1e5 --pictures --memory 32M
expect_output < roomy

# So does a tight limit, on ants that are followed far enough to be watched for the longest periods.
ants 0 survey --colors 4 --all-turns --steps 1e8
mv out roomy
ants 0 survey --colors 4 --all-turns --steps 1e8 --memory 64M
expect_output < roomy
