#!/bin/sh
# Tests the output and exit codes of the built program, $PROGRAM. It runs in an empty folder.
set -eu

# Runs a command, saves what it prints in the files out and err, and checks its exit code.
expect_exit() {
  expected_code=$1
  shift
  code=0
  "$@" > out 2> err || code=$?
  if [ "$code" != "$expected_code" ]; then
    echo "$*: expected exit code $expected_code, but got $code: $(cat err)"
    exit 1
  fi
}

expect_text() {
  grep -qF -- "$2" "$1" || { echo "expected '$2' in $1, but got: $(cat "$1")"; exit 1; }
}

example=$(dirname "$0")/../example

expect_exit 0 "$PROGRAM" project "$example"
expect_text out 'BLOCKED by Spring-25 (Emamectin, 175 degree-days to go)'

expect_exit 1 "$PROGRAM" check "$example" P2 2027-01-31
expect_text out 'BLOCKED by Spring-25'
expect_exit 3 "$PROGRAM" check "$example" P2 2027-02-01
expect_text out 'clear on forecast'
expect_exit 0 "$PROGRAM" check "$example" P4 2027-02-01

expect_exit 1 "$PROGRAM" harvests "$example"
expect_text out 'P4,2027-01-04,2027-01-04,20000,'
expect_text out 'P1,2027-01-20,2027-01-27,20000,'

cp -r "$example" summer
printf 'date,pen,count,kind,min_weight_g\n2027-07-01,P4,all,planned,\n' > summer/harvests.csv
expect_exit 0 "$PROGRAM" check summer P4 2027-07-01
expect_text out 'Days without growth, for lack of a temperature: 145.'
expect_exit 0 "$PROGRAM" harvests summer
expect_text out ',clear,,145'

cp -r "$example" far
echo '9999-01-01,*,8,forecast' >> far/temperatures.csv
expect_exit 2 "$PROGRAM" check far P3 9998-12-31
expect_text err '9999-01-01 (temperatures.csv, line 69)'

cp -r "$example" linked
ln -sf gone.csv linked/harvests.csv
expect_exit 2 "$PROGRAM" project linked
expect_text err 'harvests.csv'

expect_exit 2 "$PROGRAM" project missing
expect_text err 'no such file or folder'

expect_exit 0 "$PROGRAM" --help
expect_text out usage
expect_text out '0 if measured days alone clear it'
expect_text out "1 if it's blocked or empty"
expect_text out '2 for a mistake'
expect_text out "3 if it's clear only on a forecast"
expect_text out harvests.csv
expect_text out '1 if any is late, lapsed, waiting or in withdrawal'
