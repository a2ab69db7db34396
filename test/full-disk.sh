#!/bin/sh
# Has the built program, $PROGRAM, print to a disk that's full.
set -u

if [ ! -c /dev/full ]; then
  echo "there's no device that's always full" > "$SKIP_FILE"
  exit 0
fi

status=0
output=/dev/full

expect_loss_reported() {
  timeout 30 "$PROGRAM" "$@" > $output 2> errors
  code=$?
  [ "$code" -eq 1 ] && grep -q '^ants: output was lost' errors && return
  echo "ants $*: the exit code was $code, with: $(cat errors)"
  status=1
}

# This family would take days.
expect_loss_reported survey --colors 30
expect_loss_reported survey --colors 30 --latest 5

# Running out of memory mustn't hide the loss.
expect_loss_reported survey --colors 8 --steps 4e8 --memory 32M
expect_loss_reported run LRRRRRLLR --steps 1e9 --memory 32M
grep -q '^ants: stopped early' errors || { echo "the loss hid the lack of memory"; status=1; }

# The picture is still saved.
expect_loss_reported run RL --png ant.png
[ -s ant.png ] || { echo "the PNG wasn't saved"; status=1; }

# With a limit on the size of files, the loss comes after the first rows.
trap '' XFSZ
ulimit -f 100
output=rows
expect_loss_reported survey --colors 30
expect_loss_reported survey --colors 2 --states 2 --steps 1e4 --latest 1000 --pictures

exit $status
