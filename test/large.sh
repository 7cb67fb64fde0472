#!/bin/sh
# Studies 20,000 wafers of about 2,000 dies, which make 200 million pairs.
set -eu
. "$(dirname "$0")/helpers.sh"

"$PROGRAM" invent --wafers 20000 --across 51 > in
"$PROGRAM" find in > out

# Each fixed scar makes one family. Without rotations, the robot's scratch makes one for each angle.
first_suspect_names out > culprits
grep -q ROBOT-4 culprits
grep -v ROBOT-4 culprits > others
printf 'CMP-2\nCVD-1\nETCH-3\n' | diff - others

if grep CLEAN-1 out; then echo "named a machine that every wafer visited"; exit 1; fi
if grep -E 'CMP|SCRUB' out | grep -v 'CMP-\(.\) = SCRUB-\1'; then echo "parted twins"; exit 1; fi

# Now the two dies at each end of every row fail too. That hides the other scars from the first look.
sed -E '/^[-.X]+$/ { s/^(-*)[.X]{2}/\1XX/; s/[.X]{2}(-*)$/XX\1/; }' in > ringed
"$PROGRAM" find ringed > out
grep -q '^Family 1: 20,000 wafers' out
first_suspect_names out > culprits
for machine in CMP-2 CVD-1 ROBOT-4; do grep -qx "$machine" culprits; done
