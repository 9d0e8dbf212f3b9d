clinic,medicine,strength,counted,tablets_on_hand,daily_use,months_of_supply,likely_waste,delivery,order_cartons,tablets_per_carton,notes
Hillside,Amoxicillin,250 mg,2026-12-31,2760,20.00,1.7,1580,2027-01-15,1,1000,"likely waste of 1,580 tablets in batch AX41, expiry 2027-01-31"
Hillside,Amoxicillin,500 mg,2026-12-31,95,30.00,0.0,0,2027-01-15,4,500,runs short for 7 days before the delivery
Hillside,Paracetamol,500 mg,2026-12-31,6000,50.00,3.7,0,2027-01-15,0,2000,
Lakeview,Paracetamol,500 mg,2026-12-31,1500,40.00,1.0,0,2027-01-20,2,2000,
Lakeview,Zinc sulfate,20 mg,2026-12-31,0,,0.0,0,2027-01-20,,100,"empty on every reported day, so decide this order by hand"
