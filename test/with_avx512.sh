#!/bin/sh
# Runs the built code's version for AVX-512.

if ! grep -qs avx512_vbmi2 /proc/cpuinfo; then
  echo "this processor isn't known to have AVX-512" > "$SKIP_FILE"
  exit 0
fi

exec sh script_helpers/run_optimized.sh
