#!/bin/sh
# Runs the scripts that compare answers, on optimized builds with the given flags. `stet test` gives
# a .stet script a development build, which uses no vector instructions.
set -eu

builds=$(mktemp -d)
trap 'rm -r "$builds"' EXIT

for name in many_pages large_pages gzip_at_scale; do
  stet build "test/$name.stet" "$@" -o "$builds/$name"
  "$builds/$name"
done
