#!/bin/sh
# Makes the whole monthly report with real vector instructions, which tests only imitate, and checks
# every answer against those of the plain code from before it was tuned. It needs 2.7 GB.
set -e
cd "$(dirname "$0")/.."
for flags in "" --no-avx512; do
  stet build bench/report.stet $flags -o tmp/report
  tmp/report 1 | grep "digest 745d8e70bed8c362"
done
