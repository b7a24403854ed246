id,customer,issued,amount
CN-7,Acme Tools Ltd,2026-11-25,100.00
