#!/bin/sh
# Has the built program, $PROGRAM, survey a family in which one ant outgrows the memory limit. No
# smaller family has one that does so sooner, and this takes over a minute.
. "$(dirname "$0")/../test/helpers.sh"

# Each survey has room for only one core, so the one with --latest runs meanwhile, in its own folder.
mkdir -p ranked
(
  cd ranked || exit 1
  ants 3 survey --colors 8 --steps 4e8 --memory 32M --latest 1000
  expect_line errors 'ants: RLLLLRRL is too-big.*'
) &
ranked=$!
trap wait EXIT

ants 3 survey --colors 8 --steps 4e8 --memory 32M
expect_line out 'too-big  *-  *-  *- .* RLLLLRRL'
expect_line errors '128 tables: .* 1 too-big'
expect_line errors 'ants: the ants marked too-big need more than --memory 32M'
wait $ranked
