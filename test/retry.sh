#!/bin/sh
# Has the built program, $PROGRAM, survey a family in which one ant outgrows its share of the memory
# limit on four cores, and is tried again alone.
set -eu

"$PROGRAM" survey --colors 8 --steps 2.1e8 --memory 64M > rows
"$PROGRAM" run RLLLLRRL --steps 2.1e8 --memory 64M > alone
fate=$(awk '$1 == "fate" { print $2 }' alone)
grep -q "^$fate  *-  *-  *-  *210000000  RLLLLRRL\$" rows || { cat alone rows; exit 1; }
