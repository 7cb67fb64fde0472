#!/bin/sh
# Invented batches in which different scars meet on a wafer, or look alike.
set -eu
. "$(dirname "$0")/helpers.sh"

# Takes the options of `invent` and of `find`, and what `first_suspects` should print, on one line.
expect_families() {
  "$PROGRAM" invent $1 | "$PROGRAM" find $2 > out
  found=$(first_suspects out | xargs)
  [ "$found" = "$3" ] || { echo "invent $1 | find $2: expected '$3', but got '$found'"; exit 1; }
}

expect_families '' '--min-size 20' 'ETCH-3:20/20'
expect_families '--wafers 500 --lot-size 25' '--rotations 72 --min-size 50' ''

# The curved scratch and the straight one are alike enough to match, in some rotation.
rotated='--rotations 72'
expect_families '--across 51 --seed 15' "$rotated" 'CMP-2:15/15 CVD-1:13/13 ETCH-3:16/16 ROBOT-4:15/15'
expect_families '--across 51 --seed 5' "$rotated" 'CMP-2:17/17 CVD-1:21/21 ETCH-3:19/19 ROBOT-4:18/18'
expect_families '--across 51 --seed 9' "$rotated" 'CMP-2:15/15 CVD-1:20/20 ETCH-3:17/17 ROBOT-4:11/11'
expect_families '--across 51 --seed 14' "$rotated" 'CMP-2:16/16 CVD-1:19/19 ETCH-3:18/18 ROBOT-4:15/15'
expect_families '--across 80 --wafers 400' "$rotated" 'CMP-2:33/33 CVD-1:27/27 ETCH-3:40/40 ROBOT-4:23/23'
