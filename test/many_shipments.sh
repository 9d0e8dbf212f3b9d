#!/bin/sh
# Plans from 600,000 report rows and as many shipments, whose dates reach the end of the calendar.
set -eu
. "$(dirname "$0")/country.inc"

write_country 9999-12 '10 strips'
awk 'BEGIN {
  print "clinic,medicine,strength,batch,arrives,quantity"
  for (clinic = 1; clinic <= 500; clinic++)
    for (item = 1; item <= 100; item++)
      for (month = 1; month <= 12; month++)
        printf "Clinic %d,Medicine,%d mg,B,%s,30 strips\n", clinic, item,
          month == 12 ? "9999-12-31" : (2027 + (month - 1) * 700) "-01-05"
}' > in/shipments.csv

# Each item is used at 10 a day. The 100 tablets on hand and the first 300 that are sent last until
# 6 February, which leaves 38 days to order for. The last shipment has just one day to be used.
"$PROGRAM" in --on 2027-01-07 > out
test "$(grep -cE '2026-12-28 +100 +3600 +10.00 +1.0 +290 +4 +100$' out)" = 50000
