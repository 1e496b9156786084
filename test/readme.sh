#!/bin/sh
# Each of README.md's examples that begins with "$ " has to print just what's shown below it.
set -eu

project=$(dirname "$0")/..
cp -r "$project/example" .
mkdir tmp
ln -s "$PROGRAM" tmp/salmon

sed -n '/^    \$ /,/^$/s/^    //p' "$project/README.md" > shown
[ -s shown ]

sed -n 's/^\$ //p' shown | while read -r command; do
  echo "\$ $command"
  sh -c "$command" 2>&1 || true  # run.sh tests the exit codes.
done > printed

diff shown printed
