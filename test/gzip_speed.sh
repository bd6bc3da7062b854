#!/bin/sh
# Times some statements' gzips and bodies, on an optimized build.
set -eu

builds=$(mktemp -d)
trap 'rm -r "$builds"' EXIT

stet build script_helpers/gzip_speed.stet -o "$builds/gzip_speed"
"$builds/gzip_speed"
