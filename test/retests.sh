#!/bin/sh
# A batch in which each wafer was tested twice takes about as long as one of different wafers.
set -eu

# Prints the processor time that `find` takes. Unlike the clock's, it hardly depends on other work.
seconds() {
  ("$PROGRAM" find "$@" > out && times > times)
  awk 'NR == 2 { split($1, user, "m"); split($2, kernel, "m")
    print 60 * (user[1] + kernel[1]) + user[2] + kernel[2] }' times
}

# Takes the number of wafers, their dies across, the share of a retest's rows in which a die passes
# that had failed, and the options of `find`.
expect_as_quick() {
  "$PROGRAM" invent --wafers "$1" --across "$2" > different
  "$PROGRAM" invent --wafers $(($1 / 2)) --across "$2" > first
  awk -v share="$3" 'BEGIN { srand(1) } /^[-.X]+$/ && rand() < share { sub(/X/, ".") }
    { sub(/^wafer /, "wafer retest-"); print }' first > again
  usual=$(seconds different $4)
  retested=$(seconds first again $4)
  awk "BEGIN { exit !($retested <= 2 * $usual + 0.1) }" || {
    echo "$*: took $retested s with retests, and $usual s without"
    exit 1
  }
}

expect_as_quick 400 300 0 '--rotations 72'
for share in 0 0.1; do
  expect_as_quick 1000 100 "$share" '--rotations 24'
  expect_as_quick 2000 100 "$share" ''
  expect_as_quick 20000 41 "$share" '--min-size 10'
done
