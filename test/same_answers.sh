#!/bin/sh
# These are the checksums of six reports, with every count and angle in them, which tuning mustn't
# change. If the report is changed on purpose, replace them: plain_answers.sh checks the answers
# themselves.
set -eu

expect_report() {
  expected=$1
  shift
  found=$("$PROGRAM" find "$@" --details | cksum | cut -d ' ' -f 1)
  [ "$found" = "$expected" ] || { echo "find $*: the report has changed"; exit 1; }
}

"$PROGRAM" invent --wafers 3000 --across 33 > usual
expect_report 1618944332 usual
expect_report 2236699430 usual --rotations 24
expect_report 1109846810 usual --rotations 7 --min-score 0.1 --min-size 2

# Small maps often tie.
"$PROGRAM" invent --wafers 1500 --across 11 --seed 2 > small
expect_report 1020965828 small --min-size 2
expect_report 4233691466 small --rotations 12

# These have more dies than 16 bits can count.
"$PROGRAM" invent --wafers 60 --across 300 --seed 3 > large
expect_report 769019712 large --rotations 4
