medicine,strength,batch,expiry,tablets_per_strip,tablets_per_bottle,tablets_per_carton
Amoxicillin,250 mg,AX41,2027-01,10,,1000
Amoxicillin,250 mg,AX57,2028-06,14,,700
Amoxicillin,500 mg,AY08,2028-03-15,10,,500
Paracetamol,500 mg,P220,2029-01,,500,2000
Zinc sulfate,20 mg,Z9,2027-11,10,,100
