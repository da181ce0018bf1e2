#!/bin/sh
# Tests the output and exit codes of the built program, $PROGRAM. It runs in an empty folder.
set -eu

# Runs a command, saves what it prints in the files out and err, and checks its exit code.
expect_exit() {
  expected_code=$1
  shift
  code=0
  "$@" > out 2> err || code=$?
  if [ "$code" != "$expected_code" ]; then
    echo "$*: expected exit code $expected_code, but got $code: $(cat err)"
    exit 1
  fi
}

expect_text() {
  grep -qF -- "$2" "$1" || { echo "expected '$2' in $1, but got: $(cat "$1")"; exit 1; }
}

printf 'vehicle,tank,min_economy,max_economy\nVan 1,25,15,25\n' > vehicles.csv
printf 'vehicle,time,quantity,odometer\nVan 1,2026-03-01 08:00,20,10000\n' > purchases.csv
expect_exit 0 "$PROGRAM" vehicles.csv purchases.csv

# A report that couldn't be written mustn't pass for a clean one.
if [ -w /dev/full ]; then
  expect_exit 2 sh -c '"$PROGRAM" vehicles.csv purchases.csv > /dev/full'
  expect_text err 'the report is incomplete'
fi

expect_exit 2 "$PROGRAM" vehicles.csv missing.csv
expect_text err 'no such file or folder'

expect_exit 0 "$PROGRAM" --help
expect_text out usage
