#!/bin/sh
# Has the built program, $PROGRAM, survey a few strings by --starts-with, and compares each row with
# a run of its string.
. "$(dirname "$0")/helpers.sh"

# Prints a run's fate, period, drift and beginning as a row has them.
run_as_row() {
  "$PROGRAM" run "$@" --width 0 2> run-errors | tr -d ',()' | awk '
    BEGIN { period = drift = began = "-" }
    $1 == "fate" { fate = $2 == "unknown" ? "too-big" : $2 }
    $2 == "loop" { period = $5; drift = "0,0" }
    $2 == "highway" { period = $5; drift = $8 "," $9 }
    $1 == "began" { began = $3 }
    END { print fate, period, drift, began }'
}

# Takes the exit code and the count of rows to expect, the colors, the prefix, and other options.
# Those have to include --steps, as a run and a survey have different defaults.
compare() {
  exit_code=$1 count=$2 colors=$3 start=$4
  shift 4
  ants "$exit_code" survey --colors "$colors" --starts-with "$start" "$@"
  sed 1d out > rows
  [ "$(wc -l < rows)" -eq "$count" ] || fail "there should be $count rows"
  while read -r fate period drift began _ rule; do
    [ "${rule#"$start"}" != "$rule" ] || fail "$rule doesn't begin with $start"
    alone=$(run_as_row "$rule" "$@")
    [ "$fate $period $drift $began" = "$alone" ] || fail "a run of $rule gives $alone"
  done < rows
}

compare 0 32 6 L --steps 1e6
compare 0 16 12 RRLLLRLL --steps 3e6 --memory 32M
compare 0 4 40 RLLRLLRRLRRLRRLRRLRRLRRLRRLRRLRRLRRLRL --steps 1e7

# These are the very last strings of the longest size.
compare 0 8 255 "$(printf '%0252d' 0 | tr 0 L)"

# LRRRRRLLR fits in 64M only if it has it all, and doesn't fit in 32M.
compare 0 2 9 LRRRRRLL --steps 1.5e9 --memory 64M
compare 3 1 9 LRRRRRLLR --steps 1e9 --memory 32M
