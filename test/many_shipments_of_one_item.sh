#!/bin/sh
# Plans for one item with 600,000 shipments, each of its own batch and on its own day.
set -eu
. "$(dirname "$0")/country.inc"

write_country 9999-12 '10 strips'
edit_reports 13q
awk 'BEGIN {
  for (n = 0; n < 600000; n++) printf "Medicine,1 mg,L%06d,9999-12,10,,\n", 599999 - n
}' >> in/batches.csv

# The later that a batch arrives, the sooner it's used, so each has to pass the days that all the
# later ones took.
awk 'BEGIN {
  print "clinic,medicine,strength,batch,arrives,quantity"
  for (n = 0; n < 600000; n++)
    printf "Clinic 1,Medicine,1 mg,L%06d,%d-%02d-%02d,2 strips\n",
      599999 - n, 2027 + int(n / 336), 1 + int(n % 336 / 28), 1 + n % 28
}' > in/shipments.csv

# Every tablet is used, with no gap, so they last for 1,200,010 days less the 10 since the count.
"$PROGRAM" in --on 2027-01-07 > out 2> err
grep -qE '2026-12-28 +100 +12000000 +10.00 +40000.0 +0 +0 +100$' out
