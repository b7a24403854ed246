id,customer,issued,due,amount
INV-1001,Acme Tools Ltd,2026-11-02,2026-12-02,1200.00
INV-1002,Acme Tools Ltd,2026-11-16,2026-12-16,450.00
INV-1003,Müller GmbH,2026-11-20,2026-12-20,2000.00
INV-1004,Birch & Sons,2026-11-23,2026-12-23,300.00
INV-1005,Birch & Sons,2026-11-24,2026-12-24,300.00
INV-1006,Cedar Cafe,2026-12-01,2026-12-31,900.00
