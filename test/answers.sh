#!/bin/sh
# Checks all that the built program, $PROGRAM, prints against the checksum of what it printed before
# it was tuned. That covers what a plain ant can't check: the step at which a repeat is proved or
# memory runs out, the share of steps that's looked up, and the guess at a shape.
set -eu

# Beginnings weren't printed then, and nor was the longest period. Other tests check those.
as_printed_then() {
  sed -E 's/no period up to [0-9,]+ was/no repeat was/
    /^began /d; /^(fate +period|highway|loop|too-big|[a-z]+\?) /s/^(.{27}).{12}/\1/'
}

expect_sum() {
  expected=$1
  shift
  found=$("$PROGRAM" "$@" 2> errors | as_printed_then | cksum | cut -d ' ' -f 1)
  [ "$found" = "$expected" ] || { echo "ants $*: the output has changed"; cat errors; exit 1; }
}

expect_sum 2261103696 survey --colors 10
expect_sum 3435522720 survey --colors 5 --all-turns --pictures
expect_sum 855912370 survey --colors 2 --states 2 --pictures
expect_sum 1244281893 survey --colors 3 --states 1 --all-turns --steps 3e5
expect_sum 2731696344 survey --colors 6 --steps 3e7
expect_sum 2382404828 run RLR --steps 1e8
expect_sum 3045762260 run LLRR --steps 1e8
expect_sum 1276029326 run LRRLRLLLRLLRLRRLLR --steps 1e8
expect_sum 176499385 run LRRRRRLLR --steps 2e8 --width 400
expect_sum 941173202 run RRLLLRLLLRRR --steps 2e8
expect_sum 1388987729 run RL --steps 2e8 --keep-going
expect_sum 1388987729 run RL --steps 2e8 --keep-going --memory 32M
expect_sum 750512641 run '{{{1,8,1},{1,8,1}},{{1,2,1},{0,1,0}}}' --steps 3e8
expect_sum 750512641 run '{{{1,8,1},{1,8,1}},{{1,2,1},{0,1,0}}}' --steps 3e8 --memory 32M

# These two are stopped, one for its pages and one for the record of where it has made them. The
# first sum is a later one, from when 32M began to watch an ant for as long as the default does.
expect_sum 459847871 run LRRRRRLLR --steps 1e9 --memory 32M
expect_sum 1275415085 run N --steps 1e10 --keep-going --memory 32M
