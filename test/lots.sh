#!/bin/sh
# Judges 50,000 wafers in lots of 25, with 200 steps, a tenth of them split among chambers.
set -eu
. "$(dirname "$0")/helpers.sh"

build bench/load.stet
./load 50000 0 lots > in
timeout 60 "$PROGRAM" find in > out
grep -q '^50,000 wafers in 2,000 lots ' out
first_suspect_names out | uniq > culprits
printf 'S020-M1\nS060-M1\nS100-M1.A\nS140-M1\nS180-M1\n' | diff - culprits

# The chamber's chance within lots is far too small for a float.
grep -Eq '^  S100-M1\.A .* [1-9]\.[0-9]e-[0-9]{4}  strong$' out

# With every machine and chamber watched, each family lists them all once, and keeps its usual rows.
awk '$1 == "machines" { for (at = 2; at <= NF; at++) seen[$at] } END { for (name in seen) print name }' \
  in | sort > machines
timeout 60 "$PROGRAM" find in $(sed 's/^/--watch /' machines) > watched
families=$(grep -c '^Family ' out)
awk '$1 ~ /^S[0-9]/ { print $1 }' watched | sort | uniq -c |
  awk -v families="$families" '$1 == families { print $2 }' | diff machines -
usual_lines() { awk '{ $1 = $1 } $1 == "Suspect" { rows = 0 } $1 == "and" { next }
  $1 ~ /^S[0-9]/ && (++rows > 5 || $NF == "none") { next } { print }' "$1"; }
usual_lines out > usual
usual_lines watched | cmp usual -
if grep 'more, past --top' watched; then echo "counted a suspect that's shown"; exit 1; fi

# The same wafers without their lots have the same families.
grep -v '^lot ' in | "$PROGRAM" find --details > without
"$PROGRAM" find in --details | awk '$1 ~ /^L[0-9]+-/ { $2 = ""; $0 = $0; $1 = $1; print }' > members
awk '$1 ~ /^L[0-9]+-/ { $1 = $1; print }' without | cmp - members
[ -s members ]

# Judged wafer by wafer, each of these batches of 20 lots has several innocent machines as strong.
for seed in 1 2 3 4; do
  "$PROGRAM" invent --wafers 500 --lot-size 25 --seed "$seed" | "$PROGRAM" find --rotations 72
done | awk '$NF == "strong" { print $1 }' | sort -u > strong
printf 'CMP-2\nCVD-1\nETCH-3\nROBOT-4\n' | diff - strong
