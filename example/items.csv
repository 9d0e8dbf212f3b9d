medicine,strength,tablets_per_carton
Amoxicillin,250 mg,1000
Amoxicillin,500 mg,500
Paracetamol,500 mg,2000
Zinc sulfate,20 mg,100
