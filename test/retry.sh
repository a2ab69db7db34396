#!/bin/sh
# Has the built program, $PROGRAM, survey families in which an ant outgrows its share of the memory
# limit on four cores, and is tried again alone.
. "$(dirname "$0")/helpers.sh"

ants 0 run RLLLLRRL --steps 2.1e8 --memory 64M
fate=$(awk '$1 == "fate" { print $2 }' out)

ants 0 survey --colors 8 --steps 2.1e8 --memory 64M
expect_line out "$fate  *-  *-  *-  *210000000  RLLLLRRL"

ants 0 survey -c 9 --starts-with LRRRRRL -n 3e8 -m 64M
expect_output <<END
fate       period     drift       began       steps  rule
disorder?       -         -           -   300000000  LRRRRRLRR
spiral?         -         -           -   300000000  LRRRRRLRL
spiral?         -         -           -   300000000  LRRRRRLLR
pattern?        -         -           -   300000000  LRRRRRLLL
END
expect_line errors '4 tables: .*'
