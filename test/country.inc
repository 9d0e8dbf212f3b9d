# The scripts here try the built program, $PROGRAM, on the largest inputs. Each starts in an empty
# folder of its own, and includes this file.

# Fills the folder `in` with a country's worth of reports: 500 clinics with 100 items each, and
# twelve periods. That's 600,000 rows. Each item has one batch, and is used at 10 a day.
# Usage: write_country EXPIRY LEFT
write_country() {
  mkdir in
  awk -v expiry="$1" -v left="$2" 'BEGIN {
    print "medicine,strength,tablets_per_carton" > "in/items.csv"
    print "medicine,strength,batch,expiry,tablets_per_strip,tablets_per_bottle,tablets_per_carton" > "in/batches.csv"
    print "clinic,date" > "in/deliveries.csv"
    print "clinic,medicine,strength,batch,from,to,days_empty,used,left" > "in/reports.csv"
    for (item = 1; item <= 100; item++) {
      printf "Medicine,%d mg,100\n", item > "in/items.csv"
      printf "Medicine,%d mg,B,%s,10,,1000\n", item, expiry > "in/batches.csv"
    }
    for (clinic = 1; clinic <= 500; clinic++) {
      printf "Clinic %d,2027-01-15\nClinic %d,2027-02-15\n", clinic, clinic > "in/deliveries.csv"
      for (item = 1; item <= 100; item++)
        for (month = 1; month <= 12; month++)
          printf "Clinic %d,Medicine,%d mg,B,2026-%02d-01,2026-%02d-28,8,20 strips,%s\n",
            clinic, item, month, month, left > "in/reports.csv"
    }
  }'
}

# Usage: edit_reports SED_SCRIPT
edit_reports() {
  sed "$1" in/reports.csv > edited.csv
  mv edited.csv in/reports.csv
}
