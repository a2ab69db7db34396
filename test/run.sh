#!/bin/sh
# Takes the built program, $PROGRAM, through billions of steps. The expected places and counts came
# from a separate program in C, which takes one step at a time on an array of bytes.
set -eu

# Checks that the file out has a line that starts with this text.
expect_line() {
  cut -c "1-${#1}" out | grep -qxF -- "$1" || { echo "expected '$1', but got:"; cat out; exit 1; }
}

"$PROGRAM" run RLR --steps 1e9 > out
expect_line 'ant      at (620, 506), facing north'
expect_line 'painted  2,672,996 cells'

"$PROGRAM" run LRRRRRLLR --steps 1e9 > out
expect_line 'ant      at (-3384, 1282), facing south'
expect_line 'painted  233,226,923 cells'

"$PROGRAM" run LRRLRLLLRLLRLRRLLR --steps 1e9 > out
expect_line 'ant      at (-556, 346), facing south'
expect_line 'painted  2,099,771 cells'

# This one goes astray if a leap is used after the grid has been swept.
"$PROGRAM" run RRRRRLRRRRRR --steps 2e8 > out
expect_line 'ant      at (-2042, -2010), facing south'
expect_line 'painted  38,873 cells'

"$PROGRAM" run '{{{1,8,1},{1,8,1}},{{1,2,1},{0,1,0}}}' --steps 5e9 > out
expect_line 'steps    5,000,000,000'
expect_line 'ant      at (-23087, 27457), facing west, in state 1'
expect_line 'painted  1,250,059,255 cells'
