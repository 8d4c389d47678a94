#!/bin/sh
# Runs compare.stet without AVX-512, so that a machine which has it tries the AVX2 code too.
set -e
mkdir -p tmp
stet build test/compare.stet --no-avx512 -o tmp/compare-narrow
tmp/compare-narrow
