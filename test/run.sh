#!/bin/sh
# Tests the output and exit codes of the built program, $PROGRAM. It runs in an empty folder.
set -eu

# Runs a command, saves what it prints in the files out and err, and checks its exit code.
expect_exit() {
  expected_code=$1
  shift
  code=0
  "$@" > out 2> err || code=$?
  if [ "$code" != "$expected_code" ]; then
    echo "$*: expected exit code $expected_code, but got $code: $(cat err)"
    exit 1
  fi
}

expect_text() {
  grep -qF -- "$2" "$1" || { echo "expected '$2' in $1, but got: $(cat "$1")"; exit 1; }
}

printf 'from,to\n2018-05-01,2018-11-16\n2019-05-01,2019-11-16\n' > runs.csv
printf 'position,installed,removed,reason\nA,2018-03-01,2019-05-20,seized\n' > bearings.csv
expect_exit 0 "$PROGRAM" bearings.csv runs.csv
expect_text out 'failed (seized)   220'

# A report that's lost isn't a success. Not every system has this device.
if [ -c /dev/full ]; then
  expect_exit 3 sh -c '"$PROGRAM" bearings.csv runs.csv > /dev/full'
  expect_text err 'the report is incomplete'
fi

expect_exit 1 "$PROGRAM" runs.csv bearings.csv
expect_text err 'runs.csv:1: no column is headed "position"'

expect_exit 2 "$PROGRAM" missing runs.csv
expect_text err 'no such file or folder'

expect_exit 0 "$PROGRAM" --help
expect_text out usage
expect_text out '--max-age DAYS'
