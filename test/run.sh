#!/bin/sh
# Tries the built program, $PROGRAM. It runs in an empty folder.
set -eu

# Checks that the file out has this line.
expect_line() {
  grep -qxF -- "$1" out || { echo "expected '$1', but got:"; cat out; exit 1; }
}

"$PROGRAM" run '{{{1,2,0},{0,8,0}}}' > out
expect_line 'rule      RL'
