#!/bin/sh
# Has the built program, $PROGRAM, draw very long highways. That may take as long as the walk, or a
# second if that's more. These are times on the processor, so a busy machine doesn't matter much.
. "$(dirname "$0")/helpers.sh"

# Runs the program, with its output in the file out, and prints the seconds that it used.
seconds() {
  ("$PROGRAM" "$@" > out; times > used)
  awk -F '[ms ]+' 'NR == 2 { print 60 * ($1 + $3) + $2 + $4 }' used
}

expect_quick() {
  last_command="ants run $*"
  walk=$(seconds run "$@" --keep-going -w 0)
  both=$(seconds run "$@" --keep-going -w 20 --png road.png)
  awk "BEGIN { exit !($both - $walk <= ($walk > 1 ? $walk : 1)) }" ||
    fail "the walk took $walk s, and $both s with its pictures"
}

expect_quick RLN -n 1e10
expect_quick '{{{0,2,1},{0,4,1}},{{1,1,0},{0,4,0}}}' -n 3e11
expect_output <<END
rule     {{{0,2,1},{0,4,1}},{{1,1,0},{0,4,0}}}
fate     highway, with period 208 and drift (-4, 0)
began    step 19,954, at (-4, 24)
steps    300,000,000,000 (99% looked up)
ant      at (-5769230394, 26), facing north, in state 0
painted  17,307,691,872 cells, from (-5769230394, -48) to (36, 34)
scale    1:288461522

▀▀▀▀▀▀▀▀▀▀▀▀▀▀▀▀▀▀▀▀
END
