#!/bin/sh
# The other tests emulate the vector code. This one checks the counts that this processor's own
# instructions give, against a die-by-die count in awk.
set -eu

# Makes 50 noisy copies of one pattern. Their stacked scar is that pattern, so it's what the report
# compares each of them with.
awk 'BEGIN {
  srand(1)
  for (wafer = 10; wafer < 60; wafer++) {
    print "wafer W" wafer "\nmachines M" > "in"
    compared = failed = shared = 0
    for (y = 0; y < 37; y++) {
      row = ""
      for (x = 0; x < 45; x++) {
        in_pattern = (x * x + 3 * y) % 7 < 2
        if (rand() < 0.1) { row = row "-"; continue }
        has_failed = rand() < (in_pattern ? 0.95 : 0.05)
        row = row (has_failed ? "X" : ".")
        compared++
        failed += has_failed
        shared += has_failed && in_pattern
      }
      print row > "in"
    }
    print "W" wafer, compared, failed, shared > "expected"
  }
}'

"$PROGRAM" find in --details > out
awk '$1 ~ /^W[0-9]/ { print $1, $2, $3, $4 }' out | diff expected -
