#!/bin/sh
# Tests the output and exit codes of the built program, $PROGRAM. It runs in an empty folder.
set -eu
. "$(dirname "$0")/helpers.sh"

# Runs a command, saves what it prints in the files out and err, and checks its exit code.
expect_exit() {
  expected_code=$1
  shift
  code=0
  "$@" > out 2> err || code=$?
  if [ "$code" != "$expected_code" ]; then
    echo "$*: expected exit code $expected_code, but got $code: $(cat err)"
    exit 1
  fi
}

expect_text() {
  grep -qF -- "$2" "$1" || { echo "expected '$2' in $1, but got: $(cat "$1")"; exit 1; }
}

# Checks the first suspect of each family in the last report.
expect_culprits() {
  found=$(first_suspect_names out | tr '\n' ' ')
  [ "$found" = "$1 " ] || { echo "expected the culprits $1, but got $found"; exit 1; }
}

"$PROGRAM" invent > in

# Two angles of the robot's scratch recur, though only the second look sees enough of either.
expect_exit 0 "$PROGRAM" find in
expect_culprits 'CMP-2 CVD-1 ETCH-3 ROBOT-4 ROBOT-4'
expect_text out 'CMP-2 = SCRUB-2'

# The robot's scratch lies at any angle.
expect_exit 0 "$PROGRAM" find in --rotations 72
expect_culprits 'CMP-2 CVD-1 ETCH-3 ROBOT-4'

expect_exit 2 "$PROGRAM" find missing
expect_text err 'no such file or folder'

if [ -w /dev/full ]; then
  expect_exit 3 sh -c '"$PROGRAM" find in > /dev/full'
  expect_text err 'the output is incomplete'
fi

expect_exit 0 "$PROGRAM" --help
expect_text out usage
