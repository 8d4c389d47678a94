#!/bin/sh
# Runs the comparisons without AVX-512, so that a machine which has it tries the AVX2 code too.
set -e
mkdir -p tmp
for name in compare same-answers; do
  stet build test/$name.stet --no-avx512 -o tmp/$name-narrow
  tmp/$name-narrow
done
