Hillside on 2027-01-07: cartons to deliver on 2027-01-15, to last until 2027-02-15 + 30 days
Item                Counted     On hand  Daily use  Months  Waste  Order  Carton of
Amoxicillin 250 mg  2026-12-31     2760      20.00     1.7   1580      1       1000
Amoxicillin 500 mg  2026-12-31       95      30.00     0.0      0      4        500
Paracetamol 500 mg  2026-12-31     6000      50.00     3.7      0      0       2000
* Amoxicillin 250 mg: likely waste of 1,580 tablets in batch AX41, expiry 2027-01-31
* Amoxicillin 500 mg: runs short for 7 days before the delivery

Lakeview on 2027-01-07: cartons to deliver on 2027-01-20, to last until 2027-03-20 + 30 days
Item                Counted     On hand  Daily use  Months  Waste  Order  Carton of
Paracetamol 500 mg  2026-12-31     1500      40.00     1.0      0      2       2000
Zinc sulfate 20 mg  2026-12-31        0          ?     0.0      0      ?        100
* Zinc sulfate 20 mg: empty on every reported day, so decide this order by hand
