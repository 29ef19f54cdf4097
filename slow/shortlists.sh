#!/bin/sh
# Makes six large shortlists of equal campaigns. Each has to finish within its number of seconds,
# which includes counting the visits, and print the picks in shortlists.txt. It needs 5 GB.
set -e
cd "$(dirname "$0")/.."
for flags in "" --no-avx512; do
  stet build bench/shortlists.stet $flags -o tmp/shortlists
  for run in exact:32 huge:35 sampled:25 many:14 mixed:14 led:35; do
    timeout --verbose "${run#*:}" tmp/shortlists "${run%:*}"
  done > tmp/shortlists.txt
  diff slow/shortlists.txt tmp/shortlists.txt
done
