#!/bin/sh
# Loads 10,000 lots, as from a bench that writes a file for each part. It should take a second or two.
set -eu

printf 'test,min,max\nVOUT,0,10\n' > specs.csv
printf 'test,repeatability\nVOUT,1\n' > gauge.csv
awk 'BEGIN {
  for (p = 0; p < 10000; p++) {
    lot = "lot_" p ".csv"
    print "VOUT\n" (p % 4 == 0 ? 9.5 : 5) > lot
    close(lot)
  }
}'

printf 'accept\ny\n' | timeout 30 "$PROGRAM" specs.csv gauge.csv lot_*.csv > out
grep -qF 'Total yield now:     75.00% (7,500/10,000)' out

# A lot is the same lot by any name.
for link in 'ln' 'ln -s'; do
  $link lot_7.csv again.csv
  code=0
  timeout 30 "$PROGRAM" specs.csv gauge.csv lot_*.csv again.csv < /dev/null 2> err || code=$?
  [ "$code" = 2 ]
  grep -qF 'again.csv: this lot is named twice' err
  rm again.csv
done
