receipt,invoices,credits
R-3,INV-1004,
