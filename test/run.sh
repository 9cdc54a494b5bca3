#!/bin/sh
# Tests the output and exit codes of the built program, $PROGRAM. It runs in an empty folder.
set -eu

# Runs a command, saves what it prints in the files out and err, and checks its exit code.
expect_exit() {
  expected_code=$1
  shift
  code=0
  "$@" > out 2> err || code=$?
  if [ "$code" != "$expected_code" ]; then
    echo "$*: expected exit code $expected_code, but got $code: $(cat err)"
    exit 1
  fi
}

expect_text() {
  grep -qF -- "$2" "$1" || { echo "expected '$2' in $1, but got: $(cat "$1")"; exit 1; }
}

printf 'corner,x,y,z\nA1,0,0,0\nB1,1000,0,0\nA2,0,1000,0\nB2,1000,1000,12.5\n' > grid.csv
printf 'class,max_edge,max_warp\nany,,12.5\n' > loose.csv
printf 'class,max_edge,max_warp\nany,,12.499\n' > tight.csv

expect_exit 0 "$PROGRAM" grid.csv --classes loose.csv --thickness 10
expect_text out '0 flagged, 1 accepted'

expect_exit 1 "$PROGRAM" grid.csv --classes tight.csv --thickness 10
expect_text out 'A1     any    1000  12.500  12.499  0.001    1.25'

expect_exit 2 "$PROGRAM" missing.csv --classes loose.csv --thickness 10
expect_text err 'missing.csv: no such file or folder'

expect_exit 0 "$PROGRAM" --help
expect_text out usage
expect_text out '--flat MM'
