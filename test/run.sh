#!/bin/sh
# Runs the built program, $PROGRAM, on a small study. It starts in an empty folder.
set -eu

expect_text() {
  grep -qF -- "$2" "$1" || { echo "expected '$2' in $1, but got: $(cat "$1")"; exit 1; }
}

printf 'test,min,max\nVOUT,0.1,0.9\n' > specs.csv
printf 'test,repeatability\nVOUT,0.2\n' > gauge.csv
printf 'VOUT\n0.3\n0.5\n' > a.csv

# The second lot comes through a pipe.
mkfifo b.csv
timeout 20 sh -c "printf 'VOUT\n0.7\n0.8\n' > b.csv" &
printf 'lower 0.29\nlower 0.3\ny\n' > commands
"$PROGRAM" specs.csv gauge.csv a.csv b.csv < commands > out
expect_text out '1  VOUT           1  100.00%       75.00%  undecided'
expect_text out 'must be at least 0.3,'
expect_text out 'Total yield change:  -25.00 pts'

code=0
"$PROGRAM" specs.csv gauge.csv missing.csv 2> err || code=$?
[ "$code" = 2 ]
expect_text err 'missing.csv: no such file or folder'
