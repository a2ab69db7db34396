#!/bin/sh
# Has the built program, $PROGRAM, find beginnings that are late, or that go unnoticed for long.
. "$(dirname "$0")/helpers.sh"

ants 0 run '{{{1,4,1},{0,2,1}},{{0,2,1},{1,2,0}}}' -w 0
expect_output <<END
rule     {{{1,4,1},{0,2,1}},{{0,2,1},{1,2,0}}}
fate     highway, with period 13,522 and drift (16, -4)
began    step 57,292, at (2, 18)
steps    574,187 (64% looked up)
ant      at (614, -135), facing west, in state 1
painted  3,886 cells, from (-10, -140) to (618, 23)
END

ants 0 run '{{{1,2,1},{0,8,0}},{{1,1,0},{0,4,0}}}' -w 0
expect_output <<END
rule     {{{1,2,1},{0,8,0}},{{1,1,0},{0,4,0}}}
fate     loop, with period 64
began    step 561,798, at (84, -96)
steps    803,919 (13% looked up)
ant      at (84, -95), facing south, in state 0
painted  12,317 cells, from (-96, -142) to (114, 79)
END

ants 0 run RRLRLLRRLLRL -n 1e8 -m 32M -w 0
expect_output <<END
rule     RRLRLLRRLLRL
fate     highway, with period 152 and drift (-2, 2)
began    step 96,822,182, at (-339, 203)
steps    96,842,373 (0% looked up)
ant      at (-605, 470), facing west
painted  479,726 cells, from (-606, -406) to (355, 473)
END

ants 0 run RRRRLRRRLRLL -n 2e9 -m 32M -w 0
expect_output <<END
rule     RRRRLRRRLRLL
fate     highway, with period 1,052 and drift (4, 4)
began    step 1,197,558,537, at (-19, 966)
steps    1,197,724,440 (0% looked up)
ant      at (614, 1602), facing north
painted  2,457,936 cells, from (-1128, -889) to (1029, 1611)
END

ants 0 survey -c 10 --latest 4
expect_output <<END
fate       period     drift       began       steps  rule
highway      3596     12,12      876125      937500  RRRLLLRRLL
highway       168      2,-2      677343      690371  RLRRLLRRLR
highway       244       2,2      503410      525344  RRLRRRLLLR
highway       936       2,2      232647      291631  RRLRLLRLRR
END

# These checksums came from a separate program in C, which compares each step with the one a period
# before.
expect_beginnings() {
  awk '$1 == "highway" || $1 == "loop" { print $4 }' out > beginnings
  expect_sum beginnings "$1"
}

ants 0 survey -c 12
expect_beginnings 822613619

ants 0 survey -c 2 -s 2 --all-turns
expect_beginnings 1832329585
