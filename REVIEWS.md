# Reviews

## 2027-01-07, of bea1b65

Two bugs. In both, the wrong documents are settled with no warning, and the accounts still add up. In the cases below the allowance is 20.00, documents were issued on 2026-11-01, and invoices are due and receipts came on 2026-12-01, unless it says otherwise.

### 1. A reference that names 17 documents can spend a credit note and write off a fee, where it's exact without them

**Input.** Acme owes 1,000.00 on each of INV-101 to INV-116, and 100.00 on INV-117. It has the credit note CN-1 for 90.00. R1 is 16,000.00 from Acme, and its reference names all 17 invoices and no credit note.

**Right answer.** R1 is exact for INV-101 to INV-116, which ranks at 3, so INV-117 and CN-1 stay open. That's the answer with `--search-limit 200000`. At the default limit R1 should at least wait, since README.md says "Where the limit may hide an equal or better match, the allocation waits to be confirmed". Its list of what waits leaves this case out, but no owner would want the answer below.

**What it did.** R1 is APPLIED at step 4, with no word of the limit. It spends CN-1, closes INV-117, and writes off a fee of 10.00 that no bank took. `--post` books all of that. With no credit note, R1 stays unresolved.

The same happens in two other forms:
- If CN-1 is 100.00, it's spent and INV-117 is closed, with no fee.
- Acme owes 1,000.00 on each of INV-101 to INV-115, and has CN-1 for 50.00 (issued 2026-10-01) and CN-2 for 30.00. R1 is 14,970.00, and names all 17. It should use CN-2, as it does with the higher limit. It's applied with 30.00 of CN-1, and CN-2 stays open to be deducted again.

### 2. The word after an id is taken as part of it, and another invoice is paid

**Input.** Acme owes 500.00 on INV-1001 and 800.00 on INV-1001A. R1 is 500.00 from Acme, "INV-1001 A/C 5521".

**Right answer.** It pays INV-1001. The reference has that id just as it's written, and the amount is exact. NOTES.md says that "an id with the same gaps goes first".

**What it did.** It's APPLIED as a part payment of INV-1001A, because "the reference names what is paid", and INV-1001 stays unpaid. If the second invoice is INV-1001-2, the same happens with "INV-1001, 2 of 3" and "INV-1001 (2 Dec)".

It can reach another customer too. With only Birch's INV-101 open, 250.00 from the unrecognized J SMITH, "INV-10, 1 of 2", is paid to INV-101.

### For the owner to decide

These follow the rules as they're written. I saw each of them, and each could hurt.
- **A journal that is cut short inside its last amount is accepted.** If `1000.00` is cut to `10`, the invoice has 990.00 open again, and `--post` books another receipt to it. The program's own saving doesn't do that, but a bad copy could.
- **A listed payer can take another customer's money** (the second open question in NOTES.md). Acme Ltd owes 1,000.00 and Acme Inc 400.00. With the row `ACME,Acme Ltd`, 400.00 from ACME part-pays Acme Ltd. Without the row it pays Acme Inc exactly. The reason says "the payer is the customer", so nothing shows that the list decided it.
- **A fee can be nearly all of an invoice.** 0.01 with no reference, as a bank sends to check an account, closes an invoice of 20.00 with a fee of 19.99.
- **A fee is written off where no bank took one,** in two of README.md's limits. 985.00 and then 15.00, with no references, leave a fee of 15.00 and the second receipt unmatched. With 447 invoices open, 1,000.00 closes one of 1,010.00, though two others are 600.00 and 400.00.
- **A decision with an amount can write off a fee on an invoice that stays open.** `R1,INV-1=500,` for a receipt of 490.00 writes off 10.00 of an invoice of 1,000.00.
- **A number that reads as two invoices isn't a tie.** 300.00 marked "1042" goes to PRO-1042 and not INV-1042, just because it's due earlier.
- **An id that isn't in the books counts as no reference.** 500.00 marked "INV-1001", which was paid and taken out of the file, pays INV-1002.

### What else I tried, and found nothing wrong with
- About 16,000 random books through the built command. Listed payers ended as the customers did, renumbering the invoices changed no balance, each printed decision applied just its allocation after posting, and each journal was accepted again.
- About 1,500 books with odd characters in their ids, through the decision's line and the journal.
- Journals with a BOM, CR LF, extra or repeated columns, or no last newline; one behind a link; six runs posting at once; and full, closed or redirected output.
- Malformed CSV, odd amounts and dates, control characters, and spellings of payers. The spellings that failed, such as ACME LTD for Acme™ Ltd, were left unmatched.
- Ties of 59,000 options, 50,000 installments, a reference that names 2,000 invoices, and a statement of 20,000. None took more than four seconds.
- README.md's library example, from another project.

## 2027-01-07, second review, of 26348b3

Six more bugs. In the first five the wrong thing is applied with no warning, and the accounts still add up. The allowance and the dates are as above, and documents and receipts are Acme's, unless it says otherwise. The code hasn't changed since the first review, so its two bugs are still there.

### 1. A reference that names too few invoices gets a worse match, if 17 or more others are open

This is the reverse of the first review's bug 1, in which the reference names 17.

**Input.** Acme owes 100.00 on each of INV-1001 to INV-1019. R1 is 1,900.00, and the bank has cut its reference to "INV-1001 INV-1002 IN".

**Right answer.** It pays all 19, as it does with no reference, or with `--search-limit 200000`. README.md says "The whole account is always tried".

**What it did.** It's APPLIED to INV-1001 and INV-1002, with no word of the limit. 1,700.00 remains, and 17 invoices stay unpaid. Once that's posted, a higher limit doesn't mend it.

It can also close the wrong invoices. Let INV-1018 be 755.00 and INV-1019 be 855.00, and R1 be 1,700.00, "INV-1001". That's exact for INV-1001 to INV-1017, as `--search-limit 300000` finds, so it should at least wait. It's APPLIED to INV-1001, INV-1018 and INV-1019, with a fee of 10.00.

That isn't rare. I gave 500 customers 30 invoices each, of 50.00 to 2,000.00. Each paid eight exactly, and named two. 46 receipts closed wrong invoices, 36 of them with a fee, and 104 paid just the two. The other 350 were unresolved.

### 2. The year of a date takes the money from the invoice that is named in full

**Input.** Acme owes 800.00 on INV-2027, and 1,000.00 on INV-2031, which is due on 2027-01-07. R1 is 300.00 on that day, "INV-2031 7 Jan 2027".

**Right answer.** It part-pays INV-2031, as it does with "INV-2031 07/01/2027". NOTES.md says that an id isn't named as part of a date or of an amount with cents, and README.md that a number may be a year.

**What it did.** It's APPLIED to INV-2027, because "the reference names what is paid", and INV-2031 gets nothing. There's no tie. "INV-2031 07-JAN-2027" and "INV-2031-2027-01-07" do the same.
- If INV-2027 is 310.00, it's closed with a fee of 10.00.
- If INV-2027 is 1,000.00, a second payment of INV-2031 that is marked "INV-2031 7 January 2027" pays it, and isn't left as a duplicate.
- An amount does it too. 1,250.00 marked "INV-1301,1250.00" part-pays an older INV-1250 of 2,000.00, and not INV-1301 of 3,000.00. With a space for the comma, it's right.

### 3. A fee is written off on a receipt that is exact, if it names a small invoice

**Input.** Acme owes 10.00 on INV-1001 and 500.00 on INV-1002. R1 is 500.00, "INV-1001", as from a standing order whose reference wasn't changed.

**Right answer.** There's no fee. R1 is exact for INV-1002, and pays just that if its reference is empty or names both. NOTES.md says "An invoice isn't written off whole as a fee if the receipt is found to match without it".

**What it did.** It's APPLIED to both, with a fee of 10.00, which is all that INV-1001 had open. The report puts the fee on INV-1002, so that doesn't show. The same happens to 1,500.00 marked "INV-1001 INV-1002", with invoices of 1,000.00 and 10.00, and an INV-1003 of 500.00.

### 4. A second payment of another customer's invoice closes one of the payer's own

**Input.** Birch owes 250.00 on INV-2001, and Acme 260.00 on INV-1001. R1 is 250.00 from Acme, "INV-2001", and R2 is the same a day later.

**Right answer.** R1 pays INV-2001, and R2 is unmatched. NOTES.md says "A receipt that names only invoices that are already paid is left unmatched, as a likely duplicate". It is, if its payer isn't recognized.

**What it did.** R2 is APPLIED to INV-1001, with a fee of 10.00. If INV-1001 is 460.00, R2 is unmatched, but the reason is "the amount doesn't match", though it's just the amount of INV-2001. Nothing says that the invoice is paid.

### 5. A stray number from an unknown payer spends a credit note

**Input.** Acme owes 1,000.00 on INV-1001, and has a credit note with the id `3`, for 200.00. R1 is 300.00 from the unrecognized J SMITH, "INV-1001 1 of 3".

**Right answer.** It pays 300.00, and the credit note stays open. NOTES.md says "If the payer isn't recognized, an id that is only a number counts only when the amount matches", and it doesn't match.

**What it did.** It's APPLIED with all 200.00 of the credit note too.

### 6. An exact last installment is held up by a weaker receipt of the same day

**Input.** Acme owes 1,000.00 on INV-1001, and three receipts name it. R1 is 400.00. R2 is 600.00 and R3 is 100.00, both on 2026-12-05.

**Right answer.** R2 pays the rest, and R3 is unmatched. R2 is exact and R3 isn't, and README.md says "Between receipts, the stronger goes first". That's the answer once R1 is posted, or if the invoice is 600.00 and there's no R1.

**What it did.** R2 and R3 are both UNRESOLVED, each as the other's rival. No money goes astray.

### For the owner to decide

These follow the rules as they're written. I saw each of them, and each could hurt.
- **A part payment can close its invoice with guessed credit notes and a fee, without being confirmed.** 500.00 marked "INV-1001 first half", for 1,000.00, spends credit notes of 120.00, 175.00 and 190.00 that it doesn't name, and writes off 15.00. With three open credit notes of 10.00 to 300.00, 62 of 500 half payments got a fee.
- **Running again can settle a tie that nobody resolved.** Two invoices are 1,000.00 each. R1 is 300.00 and names both, and R2 is 690.00 a day later, "INV-1001". The first `--post` leaves R1 tied. A second, on the same files, applies it to INV-1001 with a fee of 10.00 that neither option had.
- **A fee is written off though the customer sends the rest with their next payment.** For invoices of 1,000.00 and 500.00, 985.00 marked "INV-1001" gets a fee of 15.00. Then 515.00 marked "INV-1002 and rest of INV-1001" has 15.00 left over.
- **A guess with a fee goes before an exact amount that needs both an invoice and a credit note added.** 1,400.00 marked "INV-1001" is exact for INV-1001 (1,000.00) and INV-1002 (500.00), less CN-1 (100.00). It closes INV-1001 and INV-1003 (410.00), with a fee of 10.00.
- **Chance matches are common with no reference.** With 30 invoices open, 141 of 500 half payments closed another invoice with a fee, and 20 of 500 payments of five invoices were applied to a wrong exact combination.
- **An id that is written in full is ignored if it also reads as a date or an amount.** 400.00 marked "INV-2001/01", for an invoice of 800.00, pays INV-2002 of 400.00. "INV-1001/01" is read rightly. "INV-101,250.00" doesn't name INV-101.
- **Two slips with the journal book a receipt again.** If `--journal` is given twice, the first is silently ignored. And posting parts a journal from its hard links, so a run through the other name starts from the old entries.

### What else I tried, and found nothing wrong with
- 15,500 receipts built from known answers, for customers with 8 to 300 invoices. With 16 or fewer open, all but one of the 4,000 exact payments were applied rightly or left unresolved. That one matched another combination to the cent.
- 8,000 random books, each posted twice and also run with `--options-shown 2`. Every journal was accepted, and the option changed no balance. The second run applied more in about one book in 200, as README.md allows.
- Journals with CR alone, blank lines, short rows or only a BOM, or given through a pipe. Customers with line breaks or quotes in their names. Each kind of file that I passed in another's place was refused, except that invoices pass for credit notes.
- A decision for 20,000 invoices, 20,000 part payments against 2,000 credit notes, 10,000 customers with the same invoice numbers, and a reference of 1 MB. None took ten seconds. 2,000 large ties took 39 seconds, as README.md predicts. An id of 2,000 words, with a reference built against it, took nearly three minutes, but no real books have one.

I tried all of this through the command, and didn't call the library directly.
