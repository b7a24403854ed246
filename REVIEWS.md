# Reviews

## 2027-01-07, of bea1b65

Two bugs. In both, the wrong documents are settled with no warning, and the accounts still add up. In the cases below the allowance is 20.00, documents were issued on 2026-11-01, and invoices are due and receipts came on 2026-12-01, unless it says otherwise.

### 1. A reference that names 17 documents can spend a credit note and write off a fee, where it's exact without them

**Input.** Acme owes 1,000.00 on each of INV-101 to INV-116, and 100.00 on INV-117. It has the credit note CN-1 for 90.00. R1 is 16,000.00 from Acme, and its reference names all 17 invoices and no credit note.

**Right answer.** R1 is exact for INV-101 to INV-116, which ranks at 3, so INV-117 and CN-1 stay open. That's the answer with `--search-limit 200000`. At the default limit R1 should at least wait, since README.md says "Where the limit may hide an equal or better match, the allocation waits to be confirmed". Its list of what waits leaves this case out, but no owner would want the answer below.

**What it did.** R1 is APPLIED at step 4, with no word of the limit. It spends CN-1, closes INV-117, and writes off a fee of 10.00 that no bank took. `--post` books all of that. With no credit note, R1 stays unresolved.

The same happens in two other forms:
- If CN-1 is 100.00, it's spent and INV-117 is closed, with no fee.
- Acme owes 1,000.00 on each of INV-101 to INV-115, and has CN-1 for 50.00 (issued 2026-10-01) and CN-2 for 30.00. R1 is 14,970.00, and names all 17. It should use CN-2, as it does with the higher limit. It's applied with 30.00 of CN-1, and CN-2 stays open to be deducted again.

### 2. The word after an id is taken as part of it, and another invoice is paid

**Input.** Acme owes 500.00 on INV-1001 and 800.00 on INV-1001A. R1 is 500.00 from Acme, "INV-1001 A/C 5521".

**Right answer.** It pays INV-1001. The reference has that id just as it's written, and the amount is exact. NOTES.md says that "an id with the same gaps goes first".

**What it did.** It's APPLIED as a part payment of INV-1001A, because "the reference names what is paid", and INV-1001 stays unpaid. If the second invoice is INV-1001-2, the same happens with "INV-1001, 2 of 3" and "INV-1001 (2 Dec)".

It can reach another customer too. With only Birch's INV-101 open, 250.00 from the unrecognized J SMITH, "INV-10, 1 of 2", is paid to INV-101.

### For the owner to decide

These follow the rules as they're written. I saw each of them, and each could hurt.
- **A journal that is cut short inside its last amount is accepted.** If `1000.00` is cut to `10`, the invoice has 990.00 open again, and `--post` books another receipt to it. The program's own saving doesn't do that, but a bad copy could.
- **A listed payer can take another customer's money** (the second open question in NOTES.md). Acme Ltd owes 1,000.00 and Acme Inc 400.00. With the row `ACME,Acme Ltd`, 400.00 from ACME part-pays Acme Ltd. Without the row it pays Acme Inc exactly. The reason says "the payer is the customer", so nothing shows that the list decided it.
- **A fee can be nearly all of an invoice.** 0.01 with no reference, as a bank sends to check an account, closes an invoice of 20.00 with a fee of 19.99.
- **A fee is written off where no bank took one,** in two of README.md's limits. 985.00 and then 15.00, with no references, leave a fee of 15.00 and the second receipt unmatched. With 447 invoices open, 1,000.00 closes one of 1,010.00, though two others are 600.00 and 400.00.
- **A decision with an amount can write off a fee on an invoice that stays open.** `R1,INV-1=500,` for a receipt of 490.00 writes off 10.00 of an invoice of 1,000.00.
- **A number that reads as two invoices isn't a tie.** 300.00 marked "1042" goes to PRO-1042 and not INV-1042, just because it's due earlier.
- **An id that isn't in the books counts as no reference.** 500.00 marked "INV-1001", which was paid and taken out of the file, pays INV-1002.

### What else I tried, and found nothing wrong with
- About 16,000 random books through the built command. Listed payers ended as the customers did, renumbering the invoices changed no balance, each printed decision applied just its allocation after posting, and each journal was accepted again.
- About 1,500 books with odd characters in their ids, through the decision's line and the journal.
- Journals with a BOM, CR LF, extra or repeated columns, or no last newline; one behind a link; six runs posting at once; and full, closed or redirected output.
- Malformed CSV, odd amounts and dates, control characters, and spellings of payers. The spellings that failed, such as ACME LTD for Acme™ Ltd, were left unmatched.
- Ties of 59,000 options, 50,000 installments, a reference that names 2,000 invoices, and a statement of 20,000. None took more than four seconds.
- README.md's library example, from another project.
