#!/bin/sh
# Makes the whole monthly report with real vector instructions, which tests only imitate, and checks
# every answer against a recorded digest. Apart from the shortlists' ranges and the cuts to
# ceilings, those answers are the plain code's, from before it was tuned. It needs 2.7 GB.
set -e
cd "$(dirname "$0")/.."
for flags in "" --no-avx512; do
  stet build bench/report.stet $flags -o tmp/report
  tmp/report 1 | grep "digest db3794fa47160034"
done
