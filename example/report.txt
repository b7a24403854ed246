UNRESOLVED (1)
R-3: 300.00 on 2026-12-22 from BIRCH AND SONS, "thank you"
  These are equally well supported.
  Option 1
    300.00 paid to INV-1004
    Why: the payer is the customer, the reference names none of the invoices, the amount is exact, and it came within a week of the due date.
    Decision: R-3,INV-1004=300.00,
  Option 2
    300.00 paid to INV-1005
    Why: the payer is the customer, the reference names none of the invoices, the amount is exact, and it came within a week of the due date.
    Decision: R-3,INV-1005=300.00,

UNMATCHED (1)
R-5: 75.00 on 2026-12-28 from J SMITH
  Why: the payer isn't recognized, and the reference isn't enough.

APPLIED (3)
R-1: 1,550.00 on 2026-12-15 from ACME TOOLS LIMITED, "inv1001 inv1002 less CN-7"
  100.00 of credit note CN-7 set against INV-1001
  1,100.00 paid to INV-1001
  450.00 paid to INV-1002
  Why: the payer is the customer, the reference names what is paid, the amount is exact, and it came late.
R-2: 1,985.00 on 2026-12-21 from MULLER GMBH
  1,985.00 paid to INV-1003
  15.00 bank fee written off INV-1003
  Why: the payer is the customer, the reference names none of the invoices, the amount is short by a fee within the allowance, and it came within a week of the due date.
R-4: 450.00 on 2026-12-23 from CEDAR CAFE, "first half of 1006"
  450.00 paid to INV-1006
  Why: the payer is the customer, the reference names what is paid, the amount pays part of what is owed, and it came before the due date.

INVOICE   customer          amount      paid  credited   fees    unpaid
INV-1001  Acme Tools Ltd  1,200.00  1,100.00    100.00   0.00      0.00
INV-1002  Acme Tools Ltd    450.00    450.00      0.00   0.00      0.00
INV-1003  Müller GmbH     2,000.00  1,985.00      0.00  15.00      0.00
INV-1004  Birch & Sons      300.00      0.00      0.00   0.00    300.00
INV-1005  Birch & Sons      300.00      0.00      0.00   0.00    300.00
INV-1006  Cedar Cafe        900.00    450.00      0.00   0.00    450.00
total                     5,150.00  3,985.00    100.00  15.00  1,050.00

RECEIPT  payer                 amount   applied  remaining
R-1      ACME TOOLS LIMITED  1,550.00  1,550.00       0.00
R-2      MULLER GMBH         1,985.00  1,985.00       0.00
R-3      BIRCH AND SONS        300.00      0.00     300.00
R-4      CEDAR CAFE            450.00    450.00       0.00
R-5      J SMITH                75.00      0.00      75.00
total                        4,360.00  3,985.00     375.00

CREDIT NOTE  customer        amount    used  remaining
CN-7         Acme Tools Ltd  100.00  100.00       0.00
total                        100.00  100.00       0.00
