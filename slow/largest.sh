#!/bin/sh
# Runs the inputs that are too slow for every change. PROGRAM is the built program's full path.
set -eu

project=$(cd "$(dirname "$0")/.." && pwd)
scratch=$(mktemp -d)
trap 'rm -r "$scratch"' EXIT
cd "$scratch"

PENS=100 "$project/test/large.sh"

# A mistyped year adds millions of days with no temperature, and none of them may count.
cp -r "$project/example" far
echo '9999-01-01,*,8,forecast' >> far/temperatures.csv
"$PROGRAM" check far P3 9998-12-31 | grep -qF 'BLOCKED by Spring-26 (Florfenicol, 172.2 '
