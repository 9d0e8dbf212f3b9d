#!/bin/sh
# Runs the built program, $PROGRAM, on 600,000 report rows and as many shipments, whose dates reach
# the end of the calendar.
set -eu

mkdir in
awk 'BEGIN {
  print "medicine,strength,tablets_per_carton" > "in/items.csv"
  print "medicine,strength,batch,expiry,tablets_per_strip,tablets_per_bottle,tablets_per_carton" > "in/batches.csv"
  print "clinic,date" > "in/deliveries.csv"
  print "clinic,medicine,strength,batch,from,to,days_empty,used,left" > "in/reports.csv"
  print "clinic,medicine,strength,batch,arrives,quantity" > "in/shipments.csv"
  for (item = 1; item <= 100; item++) {
    printf "Medicine,%d mg,100\n", item > "in/items.csv"
    printf "Medicine,%d mg,B,9999-12,10,,1000\n", item > "in/batches.csv"
  }
  for (clinic = 1; clinic <= 500; clinic++) {
    printf "Clinic %d,2027-01-15\nClinic %d,2027-02-15\n", clinic, clinic > "in/deliveries.csv"
    for (item = 1; item <= 100; item++)
      for (month = 1; month <= 12; month++) {
        printf "Clinic %d,Medicine,%d mg,B,2026-%02d-01,2026-%02d-28,8,20 strips,10 strips\n",
          clinic, item, month, month > "in/reports.csv"
        printf "Clinic %d,Medicine,%d mg,B,%s,30 strips\n", clinic, item,
          month == 12 ? "9999-12-31" : (2027 + (month - 1) * 700) "-01-05" > "in/shipments.csv"
      }
  }
}'

# Each item is used at 10 a day. The 100 tablets on hand and the first 300 that are sent last until
# 6 February, which leaves 38 days to order for. The last shipment has just one day to be used.
"$PROGRAM" in --on 2027-01-07 > out
test "$(grep -cE '2026-12-28 +100 +3600 +10.00 +1.0 +290 +4 +100$' out)" = 50000

# Now one item has all the shipments, each of its own batch and on its own day. The later that a
# batch arrives, the sooner it's used, so each has to pass the days that all the later ones took.
awk 'BEGIN {
  print "Medicine,1 mg,B,9999-12,10,,1000"
  for (n = 0; n < 600000; n++) printf "Medicine,1 mg,L%06d,9999-12,10,,\n", 599999 - n
}' > rows
{ head -1 in/batches.csv; cat rows; } > batches.csv
head -13 in/reports.csv > reports.csv
awk 'BEGIN {
  print "clinic,medicine,strength,batch,arrives,quantity"
  for (n = 0; n < 600000; n++)
    printf "Clinic 1,Medicine,1 mg,L%06d,%d-%02d-%02d,2 strips\n",
      599999 - n, 2027 + int(n / 336), 1 + int(n % 336 / 28), 1 + n % 28
}' > shipments.csv
mv batches.csv reports.csv shipments.csv in

# Every tablet is used, with no gap, so they last for 1,200,010 days less the 10 since the count.
"$PROGRAM" in --on 2027-01-07 > out 2> err
grep -qE '2026-12-28 +100 +12000000 +10.00 +40000.0 +0 +0 +100$' out
