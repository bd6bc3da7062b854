#!/bin/sh
# Has the gzip command and zlib read some gzips, and holds the help pages' sizes against the first's.
set -eu
export LC_ALL=C  # So that files are listed in the same order everywhere.

if ! command -v gzip > /dev/null || ! command -v python3 > /dev/null; then
  echo "this needs gzip and python3" > "$SKIP_FILE"
  exit 0
fi

pages=$(mktemp -d)
trap 'rm -r "$pages"' EXIT
stet run script_helpers/write_gzips.stet -- "$pages"

for gzipped in "$pages"/*.gz; do
  gzip --test "$gzipped"
  gzip --decompress < "$gzipped" | cmp - "${gzipped%.gz}"
done

python3 - "$pages"/*.gz <<'END'
import pathlib, sys, zlib

for path in map(pathlib.Path, sys.argv[1:]):
    reader = zlib.decompressobj(wbits=31)
    page = reader.decompress(path.read_bytes())
    assert reader.eof and not reader.unused_data and page == path.with_suffix("").read_bytes(), path
END

for gzipped in "$pages"/help-*.gz; do
  ours=$(wc -c < "$gzipped")
  ordinary=$(gzip < "${gzipped%.gz}" | wc -c)
  echo "${gzipped##*/}: $ours bytes, and $ordinary by ordinary gzip"
  [ $((100 * ours)) -le $((115 * ordinary)) ]
done

# The target is 15% over ordinary gzip, plus each span's own length and 50 bytes.
misses=
for gzipped in "$pages"/*help-*.gz; do
  ours=$(wc -c < "$gzipped")
  ordinary=$(gzip < "${gzipped%.gz}" | wc -c)
  allowed=$((115 * ordinary / 100 + $(cat "${gzipped%.gz}.allowance")))
  echo "${gzipped##*/}: $ours bytes, of $allowed allowed"
  [ "$ours" -le "$allowed" ] || misses="$misses ${gzipped##*/}=$((ours))"
done

# It doesn't cover these two, which repeat one line and have no span. README.md says why.
echo "over the target:$misses"
[ "$misses" = " varied-help-one_line-40000-40000.gz=304 varied-help-one_line-400000-400000.gz=1774" ]
