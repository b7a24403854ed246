# Invoice payment settlement matcher

A library, with a small command, that works out which invoices each bank receipt pays. It handles part payments, receipts for several invoices, bank fees and credit notes, and gives a reason for each proposal. It leaves ties for a person, and accounts for every cent.

## The command

    stet build -o tmp/settle
    tmp/settle example/invoices.csv example/receipts.csv --credits example/credits.csv --fee-allowance 20

That prints [example/report.txt](example/report.txt): the receipts that need a person, those that were applied, and then the account of every invoice, receipt and credit note. It changes no file unless you add `--post`.

| File | Columns |
|-|-|
| invoices | `id`, `customer`, `issued`, `due`, `amount` (what is open, before any entries in the journal) |
| receipts | `id`, `payer`, `reference`, `date`, `amount` |
| `--credits` | `id`, `customer`, `issued`, `amount` |
| `--decisions` | `receipt`, `invoices`, `credits` |
| `--payers` | `payer`, `customer` |
| `--journal` | `batch`, `receipt`, `date`, `customer`, `invoice`, `kind`, `credit`, `amount` |

The files are UTF-8 CSV, with dates like 2026-12-31 and amounts like 1200.50. `--fee-allowance` is the most that a bank may have taken from one receipt, and is 0 unless you set it. The exit code is 0 even if receipts are unresolved, 1 for an invalid record, 2 for a wrong option or an unreadable file, and 3 if output was lost or the journal couldn't be written.

**To resolve a tie,** confirm a guess or overrule a match, write down what the receipt pays, and run it again. Under each allocation of an unresolved receipt, the report prints `Decision: ` and the line to paste into the decisions file, in place of any that the receipt has. That applies exactly what was shown, unless another decision needs the same documents or another receipt could pay its fee.

    tmp/settle example/invoices.csv example/receipts.csv --credits example/credits.csv --fee-allowance 20 --decisions example/decisions.csv

In a line of your own, put semicolons between several ids, or name no invoice to leave the receipt unapplied. Any id may have an amount after it, as in `R-3,INV-1004=250.00;INV-1005,`. The decision then works as if no more than that were open on the invoice or credit note, so an invoice's amount covers payment, credit and fee together. The amount has to be more than zero, in whole cents, and no more than the document's own. A decision goes before the other receipts, so without amounts it can take what one of them had paid. A shortfall within the allowance becomes a fee.

## Listing other names that customers pay under

A bank may cut a name short, or a director may pay from their own account. In the example, R-5 is unmatched because no customer is called J SMITH. [example/payers.csv](example/payers.csv) says once who that is:

    payer,customer
    J SMITH,Cedar Cafe

Pass it with `--payers`:

    tmp/settle example/invoices.csv example/receipts.csv --credits example/credits.csv --fee-allowance 20 --payers example/payers.csv

R-5 is now matched and ranked just as Cedar Cafe's own receipt would be:

    R-5: 75.00 on 2026-12-28 from J SMITH
      75.00 paid to INV-1006
      Why: the payer is listed for the customer, the reference names none of the invoices, the amount pays part of what is owed, and it came within a week of the due date.

- `payer` is compared with a receipt's payer as a customer's name is, so that row also fits "J. Smith". Nothing is guessed from part of a name, so it doesn't fit MR J SMITH.
- `customer` is the exact text on the invoices. A row whose customer has no invoice or credit note does nothing, so you can keep one list for good. If a row has no effect, check that spelling first.
- A customer may have several rows, and their own name works without one. A payer who is listed for several customers could be any of them, and equal matches tie.
- Like the customer, a listed payer pays another customer's invoice only if the reference names it and the amount matches.
- A row with no customer, or with no letter or digit in its payer, is an invalid record.

## Keeping a journal

A journal keeps what you've booked. `--journal` names a file that has to exist, and may be empty. The run starts from its entries, which are *posted*. With `--post` too, it adds the entries that it applied, as the next batch. Here is December:

    cp -r example tmp/books && cd tmp/books
    touch journal.csv
    ../settle invoices.csv receipts.csv --credits credits.csv --fee-allowance 20 --journal journal.csv --post

The report is the same as above, and the journal now has:

    batch,receipt,date,customer,invoice,kind,credit,amount
    1,R-1,2026-12-15,Acme Tools Ltd,INV-1001,credit,CN-7,100.00
    1,R-1,2026-12-15,Acme Tools Ltd,INV-1001,payment,,1100.00
    1,R-1,2026-12-15,Acme Tools Ltd,INV-1002,payment,,450.00
    1,R-2,2026-12-21,Müller GmbH,INV-1003,payment,,1985.00
    1,R-2,2026-12-21,Müller GmbH,INV-1003,fee,,15.00
    1,R-4,2026-12-23,Cedar Cafe,INV-1006,payment,,450.00

In January, keep the old rows in your other files, with their amounts unchanged, and add the new ones. This run also has the decision for December's tie:

    echo 'R-6,CEDAR CAFE,rest of 1006,2027-01-20,450.00' >> receipts.csv
    echo 'R-7,MULLER GMBH,INV-1003,2027-01-21,15.00' >> receipts.csv
    ../settle invoices.csv receipts.csv --credits credits.csv --fee-allowance 20 --decisions decisions.csv --journal journal.csv --post

The report lists R-1, R-2 and R-4 under `POSTED`, and says that R-7 is unmatched and could have paid the fee posted with R-2. The journal gains:

    2,R-3,2026-12-22,Birch & Sons,INV-1004,payment,,300.00
    2,R-6,2027-01-20,Cedar Cafe,INV-1006,payment,,450.00

- **To undo an entry, delete its row.** Without the row for R-2's fee, the next run has R-7 pay those 15.00. You can also reorder the columns and add your own, and new rows follow your header.
- A receipt with a posted entry isn't matched again, and its reference no longer affects the others. They're matched afresh against what is left open, so a second run on the same files sometimes applies more.
- A posted fee stands, whatever the allowance is now and whatever would explain it. The rules on fees below are for new ones.
- What remains of a posted receipt is applied only by a decision, and never with a fee. The new part is listed separately from the posted one.
- Old decisions can stay. An amount in a decision includes what that receipt has already posted to that document. If nothing remains of the receipt, its decision does nothing, but it stops the run if it names none of the invoices that the receipt is posted to.
- A journal that doesn't fit the records stops the run with exit code 1, and the message names the receipt.
- The journal is saved after the report is printed, and in one step, so a run that fails or is killed leaves no part of a batch. A report was only booked if the exit code is 0.

## The library

Add this folder to your project with `stet add DIR books/matcher`. [matcher.stet](matcher.stet) lists the interface.

```stet
import time
import books/matcher { Books, Invoice, Receipt, Settings }

fn main() {
  day = time.Date.of(2027, 1, 5) else panic("that's a date")
  records = Books {
    invoices: [Invoice { id: "INV-1", customer: "Acme Ltd", issued: day, due: day, amount: 100.00 }],
    receipts: [Receipt { id: "R-1", payer: "ACME", reference: "", date: day, amount: 98.00 }],
  }
  settled = matcher.settle(records, Settings { fee_allowance: 5.00 })
  match settled.outcome("R-1") {
    :applied(allocation) => Console.print(allocation.evidence.reason())
    :tied(tie) => Console.print("choose among {tie.options.size}")
    :contested(contest) => Console.print("{contest.rivals[0].receipt} has a claim too")
    :unconfirmed(allocation) => Console.print("confirm that {allocation.evidence.reason()}")
    :unmatched(why) => Console.print(settled.explain("R-1", why))
    :posted => Console.print("it's booked already")
  }

  for id, account in settled.ledger.invoices { Console.print("{id}: {account.unpaid} unpaid") }
}
```

`allocation.decision()` gives the decision that applies an allocation, to add to `Books.decisions`. Its amounts are in `caps`. `evidence.doubt` says if the search limit is why an allocation waits, or a bare number is why it ties. The other reasons to wait are `could_be_chance()`, `adds_with_fee()` and `has_outsize_fee`.

The list of payers is `Books.payers`, with rows such as `ListedPayer { payer: "J SMITH", customer: "Acme Ltd" }`. Where only the list makes the payer the customer, `evidence.payer` is `:listed` and not `:customer`. Where a shortfall is left for a later receipt that names other invoices too, `evidence.fit` is `:rest_to_come`.

To keep a journal without files, add `settled.new_postings()` to the next run's `Books.posted`. The ledger's accounts include both its `posted` entries and its new `entries`. `settled.explain` adds to an unmatched receipt's reason any posted fees that it could have paid, which are in `settled.missed_fees`.

## How evidence is ranked

An amount *matches* if it's exact, or short by no more than the allowance. A payer who is listed for a customer counts as that customer. Strongest first:

1. A person's decision.
2. The amount matches what the reference names.
3. It matches some of what the reference names.
4. It matches what the reference names, with more invoices or a credit note added. If that needs a fee too, you have to confirm it. For a payer who isn't recognized, only credit notes are added, and the amount has to be exact.
5. The reference names invoices, but the amount doesn't match. They're paid oldest first, and any excess remains on the receipt.
6. The payer is the customer, and the amount is exact for one invoice.
7. The payer is another customer, but the reference and the amount match.
8. The payer is the customer, and the amount is exact for a combination of invoices and credit notes.
9. The payer is the customer, and the amount is short by a fee: for one invoice, and then for a combination, which you have to confirm.
10. Only the payer is known. The receipt is part of any invoice that is large enough, or pays them all with some over.

At 2 and 5, a payer who is the customer goes before one who isn't recognized. The amount alone is never enough.

Among one receipt's allocations of the same strength, an exact amount wins, then fewer documents that the reference doesn't name, and then (except at 10) the date: within a week of the due date, before it, late, and lastly before the invoice was issued. Several invoices count as their worst. Whatever is still level is a **tie**, and the receipt stays unresolved. Up to 10 of its options are shown and the rest are counted, which `--options-shown` changes.

A number may be a year or an order's, as in "Rent January 2027" or "PO2027". So if a recognized payer's reference names their invoices by number alone (without the ids' letters, or where the ids have none), and the receipt would be paid at 5 but has an exact match at 6, both readings make a tie, whatever their dates.

Where a reference gives one of the payer's invoices with its letters, a number alone names nothing if it's a year from 2000 to 2099 after an English month's name, in full or as three letters. The day may come between, as in "January 7th, 2027". Nor does a date or an amount with cents that is joined to an id's end by a hyphen or a comma, as in "INV-2031-2027-01-07" and "INV-2031,2027.00".

An id that is given just as it's written, apart from case and accents, with a space after it, isn't the start of a longer id, unless that is given just as it's written too. So "INV-1001 A/C 5521" names INV-1001 and not INV-1001A. No id is read across a comma that it doesn't have.

A shortfall isn't a fee while another receipt, no larger than the shortfall, names one of the same invoices and could pay it. A decision counts as naming, and a receipt that you set aside or that comes from another customer doesn't count. The receipts are then installments, ranked as if there were no allowance, and the last may still be short by a fee.

Nor is it a fee if a later receipt that could pay it names that invoice with others, and is exactly those others plus the shortfall. The first receipt keeps its turn and leaves the shortfall open, and the later one pays it, before any credit note does. So 985.00 for INV-1001 of 1,000.00, and then 515.00 for that and INV-1002 of 500.00, pay both in full.

Nor is it a fee if the customer's credit notes explain it to the cent. They're used in its place, which ranks at 4, or at 8 if the reference names none of the invoices. A credit note has to be issued by the receipt's date, and isn't added to a reference if another receipt names it. It replaces a fee even if other receipts name the same invoices, as on the last installment. A decision uses only the credit notes that it lists.

If the reference names none of the invoices, and the best allocation needs both a fee and a guess at more than one invoice or credit note, it could well be chance. The receipt stays unresolved and shows that allocation, until you **confirm** it with a decision. A single invoice less a fee is applied, but it can still match by chance, so those proposals most need a look.

If the reference does name invoices, an allocation waits in the same way if it has a fee and any invoice or credit note that the reference doesn't name. So a half payment can't close its invoice with guessed credit notes and a fee. A fee that is larger than its receipt waits too, as when 0.01 is sent to check the account. A tie stays a tie, and a decision never waits.

Between receipts, the stronger goes first, and then the earlier. Receipts of the same strength and day that can't all be met stay unresolved, and so does any receipt that would take what an unresolved one might need.

The search considers up to 100,000 combinations for a receipt, which `--search-limit` changes. That's every combination for a customer with 16 open documents, up to four at a time for 39, three for 84, two for 446, and one beyond that. The whole account is always tried, and an amount that is exact for all of the invoices pays them as it would with no limit, even if the reference names only some. Step 10 is skipped unless every combination was tried, and step 3 unless every choice of the named documents was.

Where the limit may hide an equal or better match, the allocation waits to be confirmed, and the report says that the limit is why. A tie stays a tie. These wait:
- A match by payer and amount, if the payer could be another customer for whom the limit left untried any combination of that many documents or fewer.
- Credit notes in place of a fee, if that fee tied with one for such a customer, and the limit left untried any combination of that many of their credit notes or fewer.
- A part payment, or a fee as large as one of the invoices or the credit in its place, where the reference names more open documents than the limit can try every choice of.
- Any other allocation, where the reference names invoices and the amount doesn't match what it names, if the limit left untried anything that could rank higher. That's a choice among the named documents, invoices or credit notes to add, or credit in place of a fee. A number of documents is ruled out if the smallest that many come to too much, or the largest to too little. So 50.00 over the named invoice doesn't wait if every other invoice is 100.00.

## Limits

- One invoice less a fee is applied even if an exact combination lies past the search limit, unless the reference names only other invoices.
- A match that the search does find can be chance too. With many invoices open, a reference that names too few may be completed to the cent by the wrong ones, and no limit changes that.
- A mention that reads as two of the payer's invoices names both, as 1042 does INV-1042 and PRO-1042. A part payment then goes to the older.
- Other years and amounts can still name an invoice. After INV-2031, each of "2027", "Sept 2027", "janvier 2027", "2027 Jan", "Q1 2027", ",2027" and "/2027/01/07" also names INV-2027. So does "2031 Jan 2027", which gives no id with its letters. The day in "7 Jan" can name a document whose whole id is 7.
- The word after an id can still be taken as part of it. "INV-1001-A/C" and "inv 1001 a/c" name INV-1001A, and so does "INV-1001 A/C" if INV-1001 isn't in your files. That also names an invoice whose id is written `INV-1001 A`.
- A receipt that names nothing doesn't hold off a fee. 985.00 for an invoice of 1,000.00 is written off as 15.00 short, even if 15.00 with no reference is left unmatched.
- A receipt only makes up a shortfall along with other invoices if it came on a later day, and is exact for all the others that it names, as they're open at the short receipt's turn. So the fee is still written off if that receipt is short too, makes up two receipts' shortfalls, or is for what an unposted part payment leaves of the others. A fee that was posted before it came stands.
- That later receipt can also have its turn first, as when the short one names no invoice, and is then matched as if the invoice were wholly open. With INV-1002 of 980.00, 995.00 that names both closes INV-1001 with a fee of 5.00.
- If the disk fails just as the new journal is put in place, the exit code is 3 though the whole batch may be there. The next run shows whether it is.
- MUELLER isn't Müller, though MULLER is.

## What's proved and what's tested

The proofs cover the library's function `matcher.settle`, for any records and settings, whenever it returns. That it never panics or overflows is only tested, also with totals near the limit of 2^63 cents. It's also only tested that the command reads your files correctly, and that its report and the journal's rows say what the library worked out.

**Proved of the money:**
- Every invoice, receipt and credit note that was passed in has an account, which holds it unchanged, and there are no other accounts.
- Each receipt equals what was applied plus what remains.
- Each invoice equals its payments, credits, fees and unpaid balance.
- Each credit note equals what was used plus what remains, so none is spent twice. It's only ever set against its own customer's invoices.
- The new fees written off for a receipt are within the allowance, and a posted receipt gets none.
- What was applied, paid, credited, written off or used is the sum of the posted and the new entries, and no balance is negative. So together they never exceed a receipt, invoice or credit note.
- Every receipt has an outcome. Its new entries in the ledger are just those of the allocation that is shown as applied, so an unresolved or unmatched receipt has none.
- The ledger checks each new entry, and never has to refuse one that the matcher applies.

**Proved of the journal:**
- The ledger has just the posted entries that were passed in, unchanged.
- More of a posted receipt is applied only if it has a decision.
- `new_postings` has each new entry once, and no other. Their batch, dates, customers and order are only tested.
- The command saves the journal only with `--post`, and only after the report was printed.
- Adding rows to a journal's text keeps the old text, byte for byte, at the start. That the command saves just that text is only tested.

It's only tested that a journal that was just written is accepted again, that a decision's amounts include what is posted, and that a kill, a power cut or a second run at the same time leaves all of a batch or none.

**Proved of the input:**
- Books with no decisions and no posted entries are refused only for a repeated id or a total that is too large. Which decisions and journals are refused is only tested.
- Books that are accepted in one order are accepted in any, with the very same settlement. The records are sorted by date and id for that, and it's only tested that how the ids sort never decides who is paid.

**Proved of each new fee** ([src/fee_rules.stet](src/fee_rules.stet) has the exact terms):
- No other receipt is left unapplied that is no larger than the fee, names one of the same invoices and could pay it.
- Unless you decided on it, no credit notes that the receipt could have used in its place add up to it. That's proved for notes that are left wholly unused and that the reference doesn't name, and only tested for others. It holds for as many notes at a time as the search limit allows, counting all of the customer's notes.
- Unless you decided on it or the reference names one of its invoices, it's on a single invoice, with no credit note that the reference doesn't name.
- Unless you decided on it, if the reference names any invoice, then it names every invoice and credit note of the allocation.
- Unless you decided on it, it's no larger than its receipt.

Those take as given what a reference or a decision names, which customer a payer is, and which posted receipts still count because of their decisions. Working those out is only tested.

**Proved of the list of payers:**
- All of the above holds with any list, and the order of its rows makes no difference.
- An allocation has the same rank whether its payer is listed for the customer or is the customer.

Which customers a payer could be is only tested. So it's only tested, on examples and generated books, that a listed payer's receipts end just as the customer's own do, and that an empty list or a row that fits no payer changes nothing.

**Ties are proved in two steps only.** An allocation that is found and ranks with the best so far is kept or counted beside it. And a receipt that has several best allocations at its turn is marked unresolved, with those options. The rest is only tested:
- The search finds every equally good allocation within its limit, ranks them as described above, and passes them all on.
- The two readings of a number make a tie.
- The receipt is still unresolved when the run ends, and the balances still have room for each option.

**Only tested.** A matcher would keep all of the above if it applied nothing, paid the wrong customer's invoice, ignored a decision, or took a fee on an invoice that stays open. So which invoices are paid rests on tests. Besides examples, there's a slow, plain matcher that tries every subset. On small generated books with references, credit notes, fees, decisions, journals and lists of payers, every receipt has to end the same way in both, with the same options. The plain one has no search limit, so other tests check that a low limit hides only the options of a tie that are past it, never breaks a tie between two customers, and has a receipt wait in just the cases that are listed under "How evidence is ranked". Where a reference names invoices and the amount doesn't match, they check that a receipt on its own gets what a high limit gives it, or nothing. In other cases the limit can hide a better match without warning. That a later receipt makes up a shortfall is only tested, and so is reading a reference. That an allocation's decision applies just that allocation is tested on those books too, and so is reading its line back, with odd characters in the ids. The reasons are tested too.

100,000 invoices and as many receipts take about four seconds, with `--post` too, and half that once they're posted. Receipts with no references cost more. For one customer, the time grows with their invoices times those receipts: 10,000 of each take six seconds if the amounts match, and a minute if they don't. So does memory, if the invoices are identical and the receipts came on one day: 2,000 of each take 400 MB, and 4,000 take 1.5 GB. A receipt that names its invoices by number alone and doesn't match them costs about as much as one with no reference, since its exact match is looked for: 10,000 for one customer take three seconds. If one that names its invoice is more than that comes to, its customer's other invoices are searched: 4,000 of those with 8,000 open take two seconds. A part payment that names thousands of invoices of one due date is costly: 20,000 take 25 seconds and 14 GB. A receipt that ties among thousands of combinations takes about 25 ms. Each fee is checked against its customer's open credit notes, so 100,000 fees from one customer with 1,000 of them take five seconds. A list of 100,000 payers adds little. But a payer who is listed for many customers has each receipt tried against all of their invoices: 2,000 receipts for 100 customers add little, and 20,000 for 1,000 take 30 seconds and 2 GB.
