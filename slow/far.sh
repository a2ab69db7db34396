#!/bin/sh
# Has the built program, $PROGRAM, take orderly ants through all of their steps, up to 20 billion.
. "$(dirname "$0")/../test/helpers.sh"

expect_steps() {
  steps=$1
  shift
  ants 0 run "$@" --steps "$steps"
  expect_line out "steps    $steps .*"
}

expect_steps 20,000,000,000 '{{{1,8,1},{1,8,1}},{{1,2,1},{0,1,0}}}'
expect_steps 2,000,000,000 LRRRRRLLR --memory 128M
expect_steps 10,000,000,000 LRRRRRLLR
