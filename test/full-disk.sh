#!/bin/sh
# Has the built program, $PROGRAM, print to a disk that's full.
. "$(dirname "$0")/helpers.sh"

if [ ! -c /dev/full ]; then
  echo "there's no device that's always full" > "$SKIP_FILE"
  exit 0
fi

output=/dev/full

expect_loss_reported() {
  last_command="ants $*"
  timeout 30 "$PROGRAM" "$@" > $output 2> errors
  code=$?
  [ "$code" -eq 1 ] || fail "the exit code was $code"
  expect_line errors 'ants: output was lost.*'
}

# This family would take days.
expect_loss_reported survey --colors 30
expect_loss_reported survey --colors 30 --latest 5

# Running out of memory mustn't hide the loss.
expect_loss_reported survey --colors 8 --steps 4e8 --memory 32M
expect_loss_reported run LRRRRRLLR --steps 1e9 --memory 32M
expect_line errors 'ants: stopped early.*'

# The picture is still saved.
expect_loss_reported run RL --png ant.png
[ -s ant.png ] || fail "the PNG wasn't saved"

# With a limit on the size of files, the loss comes after the first rows.
trap '' XFSZ
ulimit -f 100
output=rows
expect_loss_reported survey --colors 30
expect_loss_reported survey --colors 2 --states 2 --steps 1e4 --latest 1000 --pictures
