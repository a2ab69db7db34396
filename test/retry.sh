#!/bin/sh
# Has the built program, $PROGRAM, survey a family in which one ant outgrows its share of the memory
# limit on four cores, and is tried again alone.
. "$(dirname "$0")/helpers.sh"

ants 0 run RLLLLRRL --steps 2.1e8 --memory 64M
fate=$(awk '$1 == "fate" { print $2 }' out)

ants 0 survey --colors 8 --steps 2.1e8 --memory 64M
expect_line out "$fate  *-  *-  *-  *210000000  RLLLLRRL"
