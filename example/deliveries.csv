clinic,date
Hillside,2027-01-15
Hillside,2027-02-15
Lakeview,2027-01-20
Lakeview,2027-03-20
