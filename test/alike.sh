#!/bin/sh
# Only optimized code shows a shortlist's time.
set -e
stet build tests/programs/alike.stet -o tmp/alike
tmp/alike
