#!/bin/sh
# Tests only imitate vector instructions, so this tries odd hashes on the real ones.
set -e
for flags in "" --no-avx512; do
  stet build tests/programs/vectors.stet $flags -o tmp/vectors
  tmp/vectors
done
