#!/bin/sh
# Has the built program, $PROGRAM, follow orderly ants over far more ground than would fit in the
# memory limit if it weren't shared.
. "$(dirname "$0")/helpers.sh"

spiral='{{{1,8,1},{1,8,1}},{{1,2,1},{0,1,0}}}'

ants 0 run RL -n 1e10 --keep-going -w 0
expect_output <<END
rule     RL
fate     highway, with period 104 and drift (-2, -2)
began    step 9,977, at (-15, 10)
steps    10,000,000,000 (99% looked up)
ant      at (-192307516, -192307490), facing north
painted  1,153,845,720 cells, from (-192307518, -192307496) to (29, 22)
END

ants 0 run N -n 1e9 --keep-going -w 0
expect_output <<END
rule     N
fate     highway, with period 1 and drift (0, 1)
began    step 0, at (0, 0)
steps    1,000,000,000 (99% looked up)
ant      at (0, 1000000000), facing north
painted  0 cells, from (0, 0) to (0, 0)
END

ants 0 run "$spiral" -n 1e9 -m 32M -w 0
expect_output <<END
rule     $spiral
fate     spiral? This is a guess, as no period up to 1,048,576 was found
steps    1,000,000,000 (98% looked up)
ant      at (-2997, -7575), facing east, in state 1
painted  250,026,707 cells, from (-8456, -18558) to (17713, 10948)
END

ants 0 run URRR -n 1e8 -m 32M -w 0
expect_output <<END
rule     URRR
fate     spiral? This is a guess, as no period up to 1,048,576 was found
steps    100,000,000 (95% looked up)
ant      at (-1814, -1960), facing north
painted  30,752,531 cells, from (-3919, -1961) to (3918, 1962)
END

ants 0 survey -c 4 --all-turns -n 1e8 -m 32M
expect_line out 'spiral?         -         -           -   100000000  URRR'
