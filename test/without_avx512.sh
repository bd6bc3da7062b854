#!/bin/sh
# Runs the version that a processor without AVX-512 picks, even if this one has it.

exec sh script_helpers/run_optimized.sh --no-avx512
