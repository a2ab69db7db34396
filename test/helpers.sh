# What the scripts in test/ and slow/ share. They try the built program, $PROGRAM, and stop at the
# first check that fails.
set -u

last_command=

# Says what went wrong, and how the program's latest output ended.
fail() {
  echo "$last_command: $1"
  tail -n 20 out errors 2> /dev/null
  exit 1
}

# Takes the exit code to expect, and the program's arguments. What it prints is left in the files
# out and errors.
ants() {
  expected_code=$1
  shift
  last_command="ants $*"
  "$PROGRAM" "$@" > out 2> errors < /dev/null
  code=$?
  [ "$code" -eq "$expected_code" ] || fail "the exit code was $code"
}

# Checks that the file out has just what's on standard input.
expect_output() {
  diff - out || fail "the output differs"
}

# Takes a file, and a basic regular expression that one of its lines has to match in full.
expect_line() {
  grep -qx -- "$2" "$1" || fail "no line of $1 is '$2'"
}

# Takes a file, and the checksum to expect.
expect_sum() {
  sum=$(cksum < "$1" | cut -d ' ' -f 1)
  [ "$sum" = "$2" ] || fail "the checksum of $1 is $sum, not $2"
}
