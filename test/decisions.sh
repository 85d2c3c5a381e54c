#!/bin/sh
# Keeps decisions on a real disk: through a kill, behind a link, and for 100,000 tests.
set -eu
umask 022

printf 'test,min,max\nVOUT,0,10\n' > specs.csv
printf 'test,repeatability\nVOUT,1\n' > gauge.csv
printf 'VOUT\n5\n' > lot.csv

# The program is killed once it has replied, while its input is still open.
mkdir kept
ln -s kept/real.csv link.csv
mkfifo commands replies
"$PROGRAM" --decisions link.csv specs.csv gauge.csv lot.csv < commands > replies &
review=$!
exec 3> commands 4< replies
printf 'accept\ny\n' >&3
timeout 20 grep -q '^Accepted VOUT' <&4
kill -9 "$review"
wait "$review" 2> /dev/null || true
exec 3>&- 4<&-
[ -L link.csv ]
[ "$(tail -n 1 kept/real.csv)" = 'VOUT,accepted,1,9,,' ]

# A new file gets the usual permissions, and one that exists keeps its own.
ls -l kept/real.csv | grep -q '^-rw-r--r--'
chmod 600 kept/real.csv
"$PROGRAM" --decisions link.csv specs.csv gauge.csv lot.csv < /dev/null > out
ls -l kept/real.csv | grep -q '^-rw-------'

# None of these can keep decisions, and a pipe mustn't be waited on.
for file in commands kept /dev/null lot.csv; do
  code=0
  timeout 20 "$PROGRAM" --decisions "$file" specs.csv gauge.csv lot.csv < /dev/null > out 2> err || code=$?
  [ "$code" = 2 ]
  [ ! -s out ]
  grep -qF "$file" err
done

# The saved rows are in the opposite order to the specs, and every other one is too wide.
awk 'BEGIN {
  print "test,min,max" > "specs.csv"
  print "test,repeatability" > "gauge.csv"
  print "test,decision,lower,upper,unit,note" > "many.csv"
  printf "part" > "lot.csv"
  for (t = 0; t < 100000; t++) {
    print "T" t ",0,10" > "specs.csv"
    print "T" t ",1" > "gauge.csv"
    print "T" (99999 - t) ",accepted,2," (t % 2 ? 8 : 9.5) ",," > "many.csv"
    printf ",T%d", t > "lot.csv"
  }
  printf "\n1" > "lot.csv"
  for (t = 0; t < 100000; t++) printf ",5" > "lot.csv"
}'

printf 'y\naside later\n' | timeout 60 "$PROGRAM" --decisions many.csv specs.csv gauge.csv lot.csv > out
[ "$(grep -c '^No longer holds: ' out)" = 50000 ]
grep -q '^Resumed 50,000 decisions\.$' out
[ "$(grep -c ',accepted,2,8,,$' many.csv)" = 50000 ]
[ "$(sed -n 3p many.csv)" = 'T1,set aside,0,10,,later' ]
