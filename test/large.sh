#!/bin/sh
# Reviews 500 tests on 10,000 parts with the built program, and accepts every proposal.
set -eu

# Part p is in the guardband of test t only if p < 2000 and p % 500 == t, or if p is 0. So test 0
# loses 4 parts, each other test loses 5, and 2,000 are lost in all.
awk 'BEGIN {
  print "test,min,max" > "specs.csv"
  print "test,repeatability" > "gauge.csv"
  printf "part" > "lot.csv"
  for (t = 0; t < 500; t++) {
    print "T" t ",-4e-9,4e-9" > "specs.csv"
    print "T" t ",1e-10" > "gauge.csv"
    printf ",T%d", t > "lot.csv"
    print "accept\ny" > "commands"
  }
  for (p = 0; p < 10000; p++) {
    printf "\n%d", p > "lot.csv"
    for (t = 0; t < 500; t++) {
      is_lost = p == 0 || (p < 2000 && p % 500 == t)
      printf ",%s", (is_lost ? "3.95e-9" : "-3.9e-9") > "lot.csv"
    }
  }
  print "list\nsummary" > "commands"
}'

"$PROGRAM" specs.csv gauge.csv lot.csv < commands > out
[ "$(grep -c '^Accepted ' out)" = 500 ]
grep -q '^500  T0  *4  100.00%  *99.96%  accepted$' out
[ "$(tail -n 1 out)" = 'Total yield change:  -20.00 pts' ]

# With one digit, the nearest limits are the spec's own. They go in to 3e-9, and so lose every part.
"$PROGRAM" --digits 1 specs.csv gauge.csv lot.csv < commands > out
[ "$(grep -c '^Accepted T[0-9]* from -0.000000003 to 0.000000003\.$' out)" = 500 ]
[ "$(tail -n 1 out)" = 'Total yield change:  -100.00 pts' ]
