clinic,medicine,strength,batch,from,to,days_empty,used,left
Hillside,Amoxicillin,250 mg,AX41,2026-10-01,2026-11-14,0,90 strips,3 cartons
Hillside,Amoxicillin,250 mg,AX41,2026-11-15,2026-12-31,0,80 strips,2 cartons + 20 strips
Hillside,Amoxicillin,250 mg,AX57,2026-11-15,2026-12-31,0,10 strips,40 strips
Hillside,Amoxicillin,500 mg,AY08,2026-12-01,2026-12-31,21,30 strips,9 strips + 5 tablets
Hillside,Paracetamol,500 mg,P220,2026-12-01,2026-12-31,0,3 bottles + 50 tablets,3 cartons
Lakeview,Paracetamol,500 mg,P220,2026-12-18,2026-12-31,0,1 bottle + 60 tablets,3 bottles
Lakeview,Zinc sulfate,20 mg,,2026-12-18,2026-12-31,14,0,0
