#!/bin/sh
# Checks README.md's figure for how seldom a range may hold.
set -e
stet build tests/programs/worst_ranges.stet -o tmp/worst_ranges
measured=$(tmp/worst_ranges)
promised=$(sed -n 's/.*a range holds as seldom as \([0-9]*\)%.*/\1/p' README.md)
echo "README.md says $promised%, and the worst that was measured is $measured%"
test "$measured" -ge "$promised"
