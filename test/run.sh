#!/bin/sh
# Tests the output and exit codes of the built program, $PROGRAM. It runs in an empty folder.
set -eu

# Takes the expected exit code and output, and then the program's arguments.
expect() {
  expected_code=$1
  expected_output=$2
  shift 2
  code=0
  "$PROGRAM" "$@" > out 2> err || code=$?
  if [ "$code" != "$expected_code" ] || [ "$(cat out)" != "$expected_output" ]; then
    echo "$*: expected exit code $expected_code and '$expected_output', but got $code:"
    cat out err
    exit 1
  fi
}

printf '0 0 1\n1 0 1\n0 0 2\n' > log
expect 1 '' site record mon log
expect 0 '' site init
expect 0 'mon: 3 new, 0 repeated, 3 in the shift' site record mon log
expect 0 'mon: 0 new, 3 repeated, 3 in the shift' site record mon < log
expect 0 'mon open 3' site shifts
expect 0 'mon: sealed with 3 passes' site seal mon
expect 1 '' site record mon log
expect 0 '1 0 1 needs 1
1 of 2 cells short of 2 passes' site query 0 0 1 0 --need 2 --show short
expect 2 '' site flatten
