#!/bin/sh
# Tests the output and exit codes of the built program, $PROGRAM. It runs in an empty folder.
set -eu

# Runs a command, saves what it prints in the files out and err, and checks its exit code.
expect_exit() {
  expected_code=$1
  shift
  code=0
  "$@" > out 2> err || code=$?
  if [ "$code" != "$expected_code" ]; then
    echo "$*: expected exit code $expected_code, but got $code: $(cat err)"
    exit 1
  fi
}

expect_text() {
  grep -qF -- "$2" "$1" || { echo "expected '$2' in $1, but got: $(cat "$1")"; exit 1; }
}

printf 'radius,diameter,distance,material\n13,10,5,F2\ninf,10,,\n' > forward.csv
printf 'radius,diameter,distance,material\ninf,10,5,F2\n-13,10,,\n' > backward.csv
printf 'radius,diameter,distance,material\n13,10,0.5,F2\ninf,10,,\n' > knife.csv
mkdir shop

expect_exit 0 "$PROGRAM" --catalog shop/parts.json forward.csv
expect_text out 'L-0001  F2, convex 13 / flat, diameter 10, center 5, edge 4'

expect_exit 1 "$PROGRAM" --catalog shop/parts.json knife.csv backward.csv
expect_text out 'L-0001 reversed'
expect_text err 'knife is withheld'
expect_text shop/parts.json '"design": "forward"'
expect_text shop/parts.json '"design": "backward"'

expect_exit 2 "$PROGRAM" --catalog shop/parts.json missing.csv
expect_text err 'no such file or folder'

expect_exit 3 "$PROGRAM" --catalog forward.csv backward.csv
expect_exit 3 "$PROGRAM" --catalog nowhere/parts.json forward.csv

expect_exit 0 "$PROGRAM" --help
expect_text out usage
