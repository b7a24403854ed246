id,payer,reference,date,amount
R-1,ACME TOOLS LIMITED,inv1001 inv1002 less CN-7,2026-12-15,1550.00
R-2,MULLER GMBH,,2026-12-21,1985.00
R-3,BIRCH AND SONS,thank you,2026-12-22,300.00
R-4,CEDAR CAFE,first half of 1006,2026-12-23,450.00
R-5,J SMITH,,2026-12-28,75.00
