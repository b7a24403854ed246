# Notes

## Open questions
None.

## Rules that must always hold
1. Every cent is accounted for, and none is posted twice. A receipt equals what was applied plus what remains, and an invoice equals its payments, credits, fees and unpaid balance. Posted and new entries together never exceed a receipt, invoice or credit note.
2. No credit is spent twice, or given to another customer.
3. When two different allocations are equally well supported, the receipt stays unresolved, and I'm shown both.
4. The order of the records makes no difference to the answer.
5. Every receipt comes with a reason for what was done with it.
6. No receipt has more written off as a new fee than the allowance that I set, which is one fixed amount for each receipt.
7. No new fee is written off while a receipt no larger than that fee, which names the same invoice and could have paid it, is left unmatched.
8. Unless I decide so, no new fee is written off where credit notes that the receipt may use explain the shortfall exactly.
9. Until I confirm it, no new fee is written off on a combination guessed from the payer and amount alone, or together with a document that was added to a reference, or if it's larger than its receipt.
10. If I add the decision given for an allocation, exactly that allocation is applied, unless another decision needs the same documents or another receipt could pay its fee.
11. The search limit never breaks a tie between two customers that a payer could be. Where a reference names invoices and the amount doesn't match what it names, the limit never has a worse match applied until I confirm it. But one invoice less a fee is applied, even if each customer has an exact combination past the limit, unless the reference names invoices.
12. No run changes or drops a posted entry, even a fee, whatever records, decisions or options come later. What remains of a posted receipt is applied only by a decision, and never with a fee.
13. A journal that the program has just written is accepted with the same records and decisions, and with any new records added.
14. A run that fails posts nothing, and one that's killed posts all of its batch or none. README.md's limits have the one exception, a disk that fails as the file is put in place.
15. A receipt from a listed payer is matched and ranked just as the customer's own would be. A valid row changes nothing if it fits no receipt's payer, or if its customer has no invoice or credit note.

## Other rules

### Records
- All amounts are in one currency with two decimal places, and must be more than zero. A withdrawal, a part of a cent, a repeated id within one kind of record, or amounts whose total passes 2^63 cents stop the run.
- A file's first line has to name its columns, even if no rows follow. An empty file has no records.
- A customer is the exact text in `customer`, so "Acme Ltd" and "ACME LTD" don't share credit notes.

### Payers
- A payer is a customer if the whole names agree, apart from case, accents, spacing, punctuation and "and". A legal form such as Ltd may be left off the end, but may not differ. Nothing is guessed from part of a name, so J SMITH doesn't fit MR J SMITH.
- Listed payers and customers' own names are compared with a payer all together, and those with the very same legal form go first. With the row `ACME,Acme Ltd`, ACME isn't taken for Acme Inc, though ACME INC is.
- A customer may have several rows. A payer who is listed for several customers, or is also another customer's own name, could be any of them, and equal matches tie.
- A row of the list counts once if it's repeated, and counts even if all of its customer's invoices are paid in the journal.
- A row is invalid if it has no customer, or no letter or digit in its payer, and a symbol such as ™ is neither. It stops the run even if its customer has no documents.
- A reason says that the payer is listed unless the allocation pays a customer whom the payer could be without the list.

### References
- A reference names an id however it's spaced or cased, but not across a comma that the id doesn't have, and an id with the same gaps goes first. An id that is only digits needs seven to be read with other gaps. A number of four or more digits names the payer's own invoice, as 1042 does INV-1042.
- An id that is given just as it's written, apart from case and accents, with a space after it, isn't the start of a longer id, unless that is given just as it's written too. So "INV-1001 A/C 5521" names INV-1001 and not INV-1001A.
- An id isn't named as part of a longer number or id (XINV-100, INV-100B), a date (2027-01-30, 10/11/12, 01/2027) or an amount with cents (1,250.00). It may be run together with a word or another id (INVOICE1042, INV100JAN). In a code that has other digits, such as an IBAN, it counts only if it begins with three letters.
- A date or an amount that a hyphen or a comma joins to an id with letters names nothing, whoever's document that is. If the id is given as it's written, it's named even where its last digits could begin a figure, as in INV-101,250.00.
- Where a reference gives one of the payer's invoices with its letters, a number alone names nothing if it's a year from 2000 to 2099 after an English month's name, in full or as three letters. The day may come between, as in "January 7th, 2027".
- Where ids read alike, the payer's own document is meant, and an invoice before a credit note.
- If a reference names the payer's invoices by number alone, as in "Rent January 2027", and the receipt would be paid at step 5 but has an exact match at 6, both readings make a tie, whatever their dates. By number alone means that it gives the letters of none of the payer's invoices, paid or not, however it names other documents.
- In that tie, each reading brings its own best options, so the date still chooses among several exact invoices. The first option of each is always shown, and the tie takes its turn at step 5.
- If the payer isn't recognized, an invoice's id that is only a number counts only when the amount matches without guessing at a credit note. A credit note's id counts whatever the amount is.
- A receipt that names only invoices that are already paid is left unmatched, as a likely duplicate.

### Choosing and dividing
- At steps 2 and 5 of README.md's ranking, a payer who is the customer goes before one who isn't recognized. At 4, one who isn't recognized has only credit notes added, and the amount has to be exact.
- The best date is within a week of the due date, then before it, then late, and lastly before the invoice was issued. Several invoices count as their worst, and the date doesn't count at step 10.
- Only a reference or a decision can point to an invoice or a credit note that is issued after the receipt's date.
- A credit note is used only if a reference or a decision names it, or it explains the amount. It's never used while some of the receipt remains.
- Invoices that are guessed from the amount have to match after the payer's credit notes that the reference names. If they only match without those, the receipt ranks as if only the payer were known.
- Invoices are added to a reference only less the credit notes that it names. So a receipt that is exact for all of the invoices, but names just some of them and a credit note that it didn't deduct, pays just those, whatever the limit.
- Nothing that another receipt names is added to a reference. If another receipt names anything that the reference does, all that is added is credit in place of a fee.
- A receipt can pay the invoices of several customers only if its reference or a decision names them, and then it uses no credit.
- A part payment goes to the earliest due date first, and credit notes are used oldest first. If the money runs out among several of the same day, that's a tie, with one option for each of them in which it goes first.
- Within one allocation, credit goes to the first invoices and the fee to the last. A smaller fee is no better evidence than a larger one.

### The search limit
- An amount that is exact for all of the invoices pays them as it would with no limit, even if the reference names only some. Step 10 is skipped unless every combination was tried, and step 3 unless every choice of the named documents was.
- In README.md's case 4, what is untried may be a choice among the named documents, documents to add, or credit in place of a fee. A number of documents is ruled out if the smallest that many come to too much, or the largest to too little. So 50.00 over the named invoice doesn't wait if every other invoice is 100.00.
- The limit never makes a tie or a decision wait, and the report says when the limit is why.

### Shortfalls
- A receipt could pay a shortfall until it's applied somewhere, so also while it's unresolved. A decision counts as naming the invoice, and so does an id that is only a number from a payer who isn't recognized. A receipt that is set aside, or comes from another customer, doesn't count.
- If another receipt could pay the shortfall of any option in a tie, none of the options has a fee.
- Installments are ranked as if there were no allowance, and the last may still be short by a fee. Those of one day are applied together, so none of them is the last, and what they leave stays unpaid.
- A receipt whose shortfall a later one makes up keeps its turn, and leaves the shortfall open. The later one has to come on a later day, and may or may not deduct the credit notes that it names.
- That later receipt has no priority over a small receipt that could pay the same shortfall, and the two take their turns as usual. So if the customer sends just the shortfall in between, that pays it, and the later receipt has as much left over.
- A receipt for several invoices, even by a decision, leaves its shortfall on the one that the later receipt names, or on the last of those, as with a fee. If two later receipts would make it up on different invoices, that's a tie, but a decision takes the last.
- Credit in place of a fee ranks at step 4, or at 8 if the reference names none of the invoices. It's used even if other receipts name the same invoices, as on the last installment.
- Credit notes replace a fee on whichever invoices would have had it, even if the reference names more or fewer, or the search limit is too low to try invoices and credit notes together. Credit that explains all that the reference names goes first, unless another receipt could pay that shortfall.
- An invoice isn't written off whole as a fee if the receipt is found to match without it.
- If a reference names only another customer's invoice, one of the payer's own counts as added to it. So that invoice less a fee waits to be confirmed.
- A receipt that has to be confirmed is shown as that, and not as contested, even if another needs the same documents. A credit note that its reference names doesn't count as a guess, nor toward the size of a match that the search limit puts in doubt.

### Decisions
- A decision's invoices and credit notes are used in the order given, and no other credit note is. A shortfall within the allowance is a fee unless another receipt could pay it, and a decision never waits. A decision that names an unknown record or another customer's credit stops the run.
- A decision with an amount works as if no more than that were open, so an invoice's amount covers payment, credit and fee together. It has to be more than zero, in whole cents, and no more than the document's own. It includes what the receipt has already posted to that document.
- In a decision, `A=100` is the document with that very id if there is one, and otherwise 100.00 of A. But if only the second reading keeps the decision from overruling a receipt that is posted in full, that one is meant.
- In a decision's line, an id with an amount may be percent-encoded, as in `A%3BB=10.00` for A;B, and then so may the receipt's. The report does that for an id that has a semicolon or a control character, or that looks encoded.
- Old decisions can stay. If nothing remains of a posted receipt, its decision does nothing, but stops the run if it names none of the invoices that the receipt is posted to.
- The decision of a posted receipt is checked like any other. It counts as naming only the documents that it could still take from, and nothing if none of those is an invoice.

### The journal
- A journal that doesn't fit the records stops the run with exit code 1, and the message names the receipt.
- A batch is a whole number from 1. The order of the journal's rows makes no difference, and the report lists a receipt's posted entries by batch and then by invoice.
- A receipt is posted while any of its rows is left, even if that's only a fee or a credit. Its reference no longer affects the others, which are matched afresh against what is left open.
- The report lists a receipt's posted entries under `POSTED`, apart from anything that its decision adds. If that can apply nothing, the receipt is listed only there.
- What remains of a posted receipt holds off another's fee as a receipt of that amount would, if its decision names the invoice.
- A receipt could have paid a posted fee if it would have held that fee off: it's no larger, and names any invoice that the fee's receipt is posted to.
- The journal's columns may be in any order, with others among them. New rows follow its header, and end as its last complete line does, in LF or CR LF.
- If the journal changes during a run that has a batch to post, as when two run at once, that run posts nothing and exits with 3.
