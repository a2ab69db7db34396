#!/bin/sh
# Has the built program, $PROGRAM, follow ants until their grids are full, and checks the very step
# at which each is stopped.
. "$(dirname "$0")/helpers.sh"

# The fate was proved long before, and the beginning is still found.
ants 3 run RL -n 1e12 --keep-going -m 32M -w 0
expect_output <<END
rule     RL
fate     highway, with period 104 and drift (-2, -2)
began    step 9,977, at (-15, 10)
steps    7,341,257,510 (99% looked up)
ant      at (-141177853, -141177833), facing south
painted  847,067,742 cells, from (-141177855, -141177832) to (29, 22)
END

# A survey goes on to its next ant.
ants 3 survey -c 9 --starts-with LRRRRRLL -n 4e8 -m 32M
expect_output <<END
fate       period     drift       began       steps  rule
too-big         -         -           -   356249422  LRRRRRLLR
pattern?        -         -           -   400000000  LRRRRRLLL
END
expect_line errors 'ants: the ants marked too-big need more than --memory 32M'
