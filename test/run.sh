#!/bin/sh
# Takes the built program, $PROGRAM, through billions of steps. The expected places and counts came
# from a separate program in C, which takes one step at a time on an array of bytes.
. "$(dirname "$0")/helpers.sh"

ants 0 run RLR --steps 1e9
expect_line out 'ant      at (620, 506), facing north'
expect_line out 'painted  2,672,996 cells, .*'

ants 0 run LRRRRRLLR --steps 1e9
expect_line out 'ant      at (-3384, 1282), facing south'
expect_line out 'painted  233,226,923 cells, .*'

ants 0 run LRRLRLLLRLLRLRRLLR --steps 1e9
expect_line out 'ant      at (-556, 346), facing south'
expect_line out 'painted  2,099,771 cells, .*'

# This one goes astray if a leap is used after the grid has been swept.
ants 0 run RRRRRLRRRRRR --steps 2e8
expect_line out 'ant      at (-2042, -2010), facing south'
expect_line out 'painted  38,873 cells, .*'

ants 0 run '{{{1,8,1},{1,8,1}},{{1,2,1},{0,1,0}}}' --steps 5e9
expect_line out 'steps    5,000,000,000 .*'
expect_line out 'ant      at (-23087, 27457), facing west, in state 1'
expect_line out 'painted  1,250,059,255 cells, .*'
