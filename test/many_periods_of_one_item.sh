#!/bin/sh
# Runs --recent-periods on one item with 600,000 periods.
set -eu
. "$(dirname "$0")/country.inc"

write_country 2027-01 '1 carton'

# The later half are empty. The 1,000 latest with stock used 10 a day, and all before them 90.
awk 'BEGIN {
  print "clinic,medicine,strength,batch,from,to,days_empty,used,left"
  for (n = 0; n < 600000; n++) {
    day = sprintf("%04d-%02d-%02d", 200 + int(n / 336), 1 + int(n % 336 / 28), 1 + n % 28)
    printf "Clinic 1,Medicine,1 mg,B,%s,%s,%s,0\n", day, day,
      n < 299000 ? "0,9 strips" : n < 300000 ? "0,1 strip" : "1,0"
  }
}' > in/reports.csv

# Its 1,000 latest periods have no day in stock, so it goes by all of them.
"$PROGRAM" in --on 2027-01-07 --recent-periods 1000 > out 2> err
grep -qE ' 0 +89.74 +0.0 +0 +55 +100$' out

# After a week in stock, it reaches back only for the empty ones.
echo 'Clinic 1,Medicine,1 mg,B,2026-12-01,2026-12-07,0,7 strips,0' >> in/reports.csv
"$PROGRAM" in --on 2027-01-07 --recent-periods 1000 > out 2> err
grep -qE ' 0 +10.00 +0.0 +0 +7 +100$' out
