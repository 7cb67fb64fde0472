#!/bin/sh
# Invented batches in which different scars meet on a wafer, or look alike.
set -eu

# Takes the options of `invent` and of `find`, and each family's first suspect with its share of the
# family, as in ETCH-3:20/20. Those are sorted by name.
expect_families() {
  "$PROGRAM" invent $1 | "$PROGRAM" find $2 > out
  found=$(awk '$1 == "No" { print "none" }
    $1 == "Suspect" { getline; print $1 ":" ($2 == "=" ? $4 : $2) }' out | sort | xargs)
  [ "$found" = "$3" ] || { echo "invent $1 | find $2: expected '$3', but got '$found'"; exit 1; }
}

expect_families '' '--min-size 20' 'ETCH-3:20/20'
expect_families '--wafers 500 --lot-size 25' '--rotations 72 --min-size 50' ''
