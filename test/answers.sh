#!/bin/sh
# Checks all that the built program, $PROGRAM, prints against checksums of its known answers. That
# covers what a plain ant can't check: the step at which a repeat is proved or memory runs out, the
# share of steps that's looked up, and the guess at a shape.
. "$(dirname "$0")/helpers.sh"

# Takes the checksum of standard output followed by standard error, the exit code and the arguments.
expect_answer() {
  expected_sum=$1
  shift
  ants "$@"
  cat out errors > printed
  expect_sum printed "$expected_sum"
}

expect_answer 338326674 0 survey --colors 10
expect_answer 586952462 0 survey --colors 5 --all-turns --pictures
expect_answer 2215177332 0 survey --colors 2 --states 2 --pictures
expect_answer 484438363 0 survey --colors 3 --states 1 --all-turns --steps 3e5
expect_answer 2714090351 0 survey --colors 6 --steps 3e7
expect_answer 433733883 0 run RLR --steps 1e8
expect_answer 3930484899 0 run LLRR --steps 1e8
expect_answer 2559106000 0 run LRRLRLLLRLLRLRRLLR --steps 1e8
expect_answer 2450748286 0 run LRRRRRLLR --steps 2e8 --width 400
expect_answer 1838272463 0 run RRLLLRLLLRRR --steps 2e8
expect_answer 793868685 0 run RL --steps 2e8 --keep-going
expect_answer 793868685 0 run RL --steps 2e8 --keep-going --memory 32M
expect_answer 733887280 0 run '{{{1,8,1},{1,8,1}},{{1,2,1},{0,1,0}}}' --steps 3e8
expect_answer 733887280 0 run '{{{1,8,1},{1,8,1}},{{1,2,1},{0,1,0}}}' --steps 3e8 --memory 32M

# These two are stopped, one for its pages and one for the record of where it has made them.
expect_answer 94303160 3 run LRRRRRLLR --steps 1e9 --memory 32M
expect_answer 1745199145 3 run N --steps 1e10 --keep-going --memory 32M
