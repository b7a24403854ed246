# Notes

## Open questions
- The spec doesn't say whether the fee allowance is for each receipt or each invoice, or a share of the amount. It's one fixed amount for each receipt here, since a bank charges for a transfer.
- The spec names no currencies. All amounts are taken to be in one currency with two decimal places.

## Rules that must always hold
1. Every cent of a receipt is accounted for: it equals what was applied plus what remains.
2. Every cent of an invoice is accounted for: it equals its payments, credits, fees and unpaid balance, and it's never overpaid.
3. No credit is spent twice, or given to another customer.
4. No receipt has more written off as a bank fee than the allowance that I set.
5. When two different allocations are equally well supported, the receipt stays unresolved, and I'm shown both.
6. The order of the records makes no difference to the answer.
7. Every receipt comes with a reason for what was done with it.
