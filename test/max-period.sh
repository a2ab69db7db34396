#!/bin/sh
# Has the built program, $PROGRAM, prove a highway whose period is too long to be looked for by
# default.
. "$(dirname "$0")/helpers.sh"

long='{{{1,8,1},{2,1,0},{2,8,1}},{{1,8,0},{1,2,0},{0,2,0}}}'
ants 0 run "$long" -n 1e8 --max-period 3e6 -m 3G --keep-going -w 0
expect_output <<END
rule     $long
fate     highway, with period 2,098,896 and drift (125, -1309)
began    step 965,420, at (33, -567)
steps    100,000,000 (0% looked up)
ant      at (5996, -62564), facing south, in state 0
painted  4,138,083 cells, from (-30, -62612) to (6019, 31)
END
