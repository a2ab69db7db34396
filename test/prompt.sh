#!/bin/sh
# Checks that the built program, $PROGRAM, writes a survey's rows as it goes. In the time of five
# slow runs, each core gets through about five slow rows. So no more than that may come at once,
# however busy the machine is.
. "$(dirname "$0")/helpers.sh"

# Takes the cores, the count of guesses after which to stop the survey, and its options.
expect_trickle() {
  cores=$1 enough=$2
  shift 2
  last_command="ants survey $*"
  : > out
  STET_CORES=$cores timeout 900 "$PROGRAM" survey "$@" >> out 2> errors &
  survey=$!
  seen=0 most=0 is_running=true
  while $is_running && [ "$seen" -lt "$enough" ]; do
    sleep 0.1
    kill -0 $survey 2> /dev/null || is_running=false
    now=$(grep -c '^[a-z]*? ' out)
    [ $((now - seen)) -gt "$most" ] && most=$((now - seen))
    seen=$now
  done

  kill $survey 2> /dev/null
  wait $survey 2> /dev/null
  [ "$seen" -ge "$enough" ] && [ "$most" -le $((5 * cores)) ] ||
    fail "on $cores cores, $most of $seen slow rows came at once"
}

expect_trickle 4 1 -c 10 -n 1e9

# One core, with pictures.
expect_trickle 1 10 -c 5 -n 3e8 --pictures

# Only some of these can walk in pairs.
expect_trickle 2 16 -c 5 --all-turns --starts-with RLL -n 2e8

# RLLLLRRL outgrows its share, and has to wait for all of the memory.
expect_trickle 4 28 -c 8 --starts-with RLL -n 2.1e8 -m 64M
