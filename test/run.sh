#!/bin/sh
# Runs the built program, $PROGRAM, on a country's worth of reports: 500 clinics with 100 items
# each, and twelve periods. That's 600,000 rows.
set -eu

mkdir in
awk 'BEGIN {
  print "medicine,strength,tablets_per_carton" > "in/items.csv"
  print "medicine,strength,batch,expiry,tablets_per_strip,tablets_per_bottle,tablets_per_carton" > "in/batches.csv"
  print "clinic,date" > "in/deliveries.csv"
  print "clinic,medicine,strength,batch,from,to,days_empty,used,left" > "in/reports.csv"
  for (item = 1; item <= 100; item++) {
    printf "Medicine,%d mg,100\n", item > "in/items.csv"
    printf "Medicine,%d mg,B,2027-01,10,,1000\n", item > "in/batches.csv"
  }
  for (clinic = 1; clinic <= 500; clinic++) {
    printf "Clinic %d,2027-01-15\nClinic %d,2027-02-15\n", clinic, clinic > "in/deliveries.csv"
    for (item = 1; item <= 100; item++)
      for (month = 1; month <= 12; month++)
        printf "Clinic %d,Medicine,%d mg,B,2026-%02d-01,2026-%02d-28,8,20 strips,1 carton\n",
          clinic, item, month, month > "in/reports.csv"
  }
}'

# Each item is used at 10 a day, so 340 of its 1,000 tablets go in the 34 days before they expire.
"$PROGRAM" in --on 2027-01-07 > out
test "$(grep -cE '2026-12-28 +1000 +10.00 +0.8 +660 +5 +100$' out)" = 50000

# Every period has the same use, so the latest ones give the same plan.
"$PROGRAM" in --on 2027-01-07 --recent-periods 3 > recent
cmp out recent

# A plan that couldn't be written is never taken for a success.
code=0
"$PROGRAM" in --on 2027-01-07 > /dev/full 2> err || code=$?
test "$code" = 3
grep -q 'the output is incomplete' err

# With ditto marks at the end of every row, each of the 600,000 is refused.
cp in/reports.csv plain.csv
sed '1s/$/,a,b,c/; 2,$s/$/,",","/' plain.csv > in/reports.csv
code=0
"$PROGRAM" in --on 2027-01-07 > out 2> err || code=$?
test "$code" = 1
test "$(grep -c "a quote isn't closed on this line$" err)" = 600000

# If every period were over a year long, each would get its note.
sed 's/2026-\(..\)-01,2026-..-28/1\10-01-01,1\11-12-31/' plain.csv > in/reports.csv
"$PROGRAM" in --on 2027-01-07 > out
test "$(grep -c 'is over a year long, so check its dates$' out)" = 600000
mv plain.csv in/reports.csv

# If the batches had expired before the first period, each of the 600,000 gets its note.
sed 's/,2027-01,/,2025-12,/' in/batches.csv > expired.csv
mv expired.csv in/batches.csv
"$PROGRAM" in --on 2027-01-07 > out
test "$(grep -c 'no batch was in date for 28 days, so check days_empty$' out)" = 600000

# Now one item has all 600,000 periods, and the later half are empty. Its 1,000 latest with stock
# used 10 a day, and all before them 90.
awk 'BEGIN {
  print "clinic,medicine,strength,batch,from,to,days_empty,used,left"
  for (n = 0; n < 600000; n++) {
    day = sprintf("%04d-%02d-%02d", 200 + int(n / 336), 1 + int(n % 336 / 28), 1 + n % 28)
    printf "Clinic 1,Medicine,1 mg,B,%s,%s,%s,0\n", day, day,
      n < 299000 ? "0,9 strips" : n < 300000 ? "0,1 strip" : "1,0"
  }
}' > in/reports.csv

# Its 1,000 latest periods have no day in stock, so it goes by all of them.
"$PROGRAM" in --on 2027-01-07 --recent-periods 1000 > out 2> err
grep -qE ' 0 +89.74 +0.0 +0 +55 +100$' out

# After a week in stock, it reaches back only for the empty ones.
echo 'Clinic 1,Medicine,1 mg,B,2026-12-01,2026-12-07,0,7 strips,0' >> in/reports.csv
"$PROGRAM" in --on 2027-01-07 --recent-periods 1000 > out 2> err
grep -qE ' 0 +10.00 +0.0 +0 +7 +100$' out
