#!/bin/sh
# Runs the inputs that are too slow for every change. PROGRAM is the built program's full path.
set -eu

project=$(cd "$(dirname "$0")/.." && pwd)
scratch=$(mktemp -d)
trap 'rm -r "$scratch"' EXIT
cd "$scratch"

PENS=100 "$project/test/large.sh"

# The longest farm has millions of days with no temperature, and none of them may count. A day at
# 0 °C every four months keeps its dates close enough together.
cp -r "$project/example" far
awk 'BEGIN {
  for (year = 2027; year <= 9998; year++) for (month = 4; month <= 12; month += 4) {
    printf "%d-%02d-01,*,0,forecast\n", year, month
  }
}' >> far/temperatures.csv
"$PROGRAM" check far P3 9998-12-31 | grep -qF 'BLOCKED by Spring-26 (Florfenicol, 172.2 '
