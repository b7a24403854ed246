# Invoice payment settlement matcher

This library, with its small command, works out which invoices each bank receipt pays. It handles part payments, receipts for several invoices, bank fees and credit notes, and gives a reason for each proposal. It leaves ties for a person, and accounts for every cent.

## A first run

Build the command, and run it on the example:

    stet build -o tmp/settle
    tmp/settle example/invoices.csv example/receipts.csv --credits example/credits.csv --fee-allowance 20

That prints [example/report.txt](example/report.txt), and changes no file. The report lists the receipts that need a person, then those that were applied, and then the account of every invoice, receipt and credit note. This one arrived 15.00 short:

    R-2: 1,985.00 on 2026-12-21 from MULLER GMBH
      1,985.00 paid to INV-1003
      15.00 bank fee written off INV-1003

`--fee-allowance` is the most that a bank may have taken from one receipt, and is 0 unless you set it. Your own files are UTF-8 CSV, with dates like 2026-12-31 and amounts like 1200.50.

| File | Columns |
|-|-|
| invoices | `id`, `customer`, `issued`, `due`, `amount` (what is open, before any entries in the journal) |
| receipts | `id`, `payer`, `reference`, `date`, `amount` |
| `--credits` | `id`, `customer`, `issued`, `amount` |
| `--decisions` | `receipt`, `invoices`, `credits` |
| `--payers` | `payer`, `customer` |
| `--journal` | `batch`, `receipt`, `date`, `customer`, `invoice`, `kind`, `credit`, `amount` |

The exit code is 0 even if receipts are unresolved. It's 1 for an invalid record, 2 for a wrong option or an unreadable file, and 3 if output was lost or the journal couldn't be written.

## Deciding what a receipt pays

In the example, R-3 could pay either of two invoices. Under each option, the report prints `Decision: ` and the line that applies it. Paste that into a decisions file, in place of any line that the receipt has, and run again:

    tmp/settle example/invoices.csv example/receipts.csv --credits example/credits.csv --fee-allowance 20 --decisions example/decisions.csv

You can confirm a guess or overrule a match in the same way. In a line of your own, put semicolons between the ids, or name no invoice to leave the receipt unapplied. An amount after an id, as in `R-3,INV-1004=250.00;INV-1005,`, is the most to take from that document. A decision goes before the other receipts, so without amounts it can take what one of them had paid.

## Listing other names that customers pay under

R-5 is unmatched because no customer is called J SMITH. [example/payers.csv](example/payers.csv) says who that is, with the row `J SMITH,Cedar Cafe`. The customer has to be spelled exactly as on the invoices.

    tmp/settle example/invoices.csv example/receipts.csv --credits example/credits.csv --fee-allowance 20 --payers example/payers.csv

R-5 is now matched just as Cedar Cafe's own receipt would be:

    R-5: 75.00 on 2026-12-28 from J SMITH
      75.00 paid to INV-1006
      Why: the payer is listed for the customer, the reference names none of the invoices, the amount pays part of what is owed, and it came within a week of the due date.

## Keeping a journal

A journal keeps what you've booked. `--journal` names a file that has to exist, and may be empty. The run starts from its entries, which are *posted*. With `--post` too, it adds what it applied as the next batch. Here is December:

    cp -r example tmp/books && cd tmp/books
    touch journal.csv
    ../settle invoices.csv receipts.csv --credits credits.csv --fee-allowance 20 --journal journal.csv --post

The journal now has these rows:

    batch,receipt,date,customer,invoice,kind,credit,amount
    1,R-1,2026-12-15,Acme Tools Ltd,INV-1001,credit,CN-7,100.00
    1,R-1,2026-12-15,Acme Tools Ltd,INV-1001,payment,,1100.00
    1,R-1,2026-12-15,Acme Tools Ltd,INV-1002,payment,,450.00
    1,R-2,2026-12-21,Müller GmbH,INV-1003,payment,,1985.00
    1,R-2,2026-12-21,Müller GmbH,INV-1003,fee,,15.00
    1,R-4,2026-12-23,Cedar Cafe,INV-1006,payment,,450.00

In January, keep the old rows of your other files unchanged, and add the new ones:

    echo 'R-6,CEDAR CAFE,rest of 1006,2027-01-20,450.00' >> receipts.csv
    echo 'R-7,MULLER GMBH,INV-1003,2027-01-21,15.00' >> receipts.csv
    ../settle invoices.csv receipts.csv --credits credits.csv --fee-allowance 20 --decisions decisions.csv --journal journal.csv --post

The report says that R-7 is unmatched, and could have paid the fee posted with R-2. The journal gains two rows:

    2,R-3,2026-12-22,Birch & Sons,INV-1004,payment,,300.00
    2,R-6,2027-01-20,Cedar Cafe,INV-1006,payment,,450.00

A posted entry stands until you delete its row. Without the row for R-2's fee, the next run has R-7 pay those 15.00. A posted receipt isn't matched again, and only a decision applies what remains of it. A report was only booked if the exit code is 0.

## The library

Add this folder to your project with `stet add DIR books/matcher`. [matcher.stet](matcher.stet) lists the interface.

```stet
import time
import books/matcher { Books, Invoice, Receipt, Settings }

fn main() {
  day = time.Date.of(2027, 1, 5) else panic("that's a date")
  records = Books {
    invoices: [Invoice { id: "INV-1", customer: "Acme Ltd", issued: day, due: day, amount: 100.00 }],
    receipts: [Receipt { id: "R-1", payer: "ACME", reference: "", date: day, amount: 98.00 }],
  }
  settled = matcher.settle(records, Settings { fee_allowance: 5.00 })
  match settled.outcome("R-1") {
    :applied(allocation) => Console.print(allocation.evidence.reason())
    :tied(tie) => Console.print("choose among {tie.options.size}")
    :contested(contest) => Console.print("{contest.rivals[0].receipt} has a claim too")
    :unconfirmed(allocation) => Console.print("confirm that {allocation.evidence.reason()}")
    :unmatched(why) => Console.print(settled.explain("R-1", why))
    :posted => Console.print("it's booked already")
  }

  for id, account in settled.ledger.invoices { Console.print("{id}: {account.unpaid} unpaid") }
}
```

- `allocation.decision()` gives the decision that applies an allocation, to add to `Books.decisions`.
- `evidence.reasons_to_wait()` says why an allocation has to be confirmed. `could_be_chance()`, `adds_with_fee()`, `has_outsize_fee` and `doubt` give those singly, and `doubt` also says if a bare number is why it ties.
- `Books.payers` is the list of payers. Where only that makes the payer the customer, `evidence.payer` is `:listed`.
- Where a later receipt makes up a shortfall along with other invoices, `evidence.fit` is `:rest_to_come`.
- To keep a journal, add `settled.new_postings()` to the next run's `Books.posted`. The ledger's accounts include both its `posted` entries and its new `entries`, and `settled.missed_fees` has the posted fees that an unmatched receipt could have paid.

## How receipts are matched

This section gives the main rules, and [NOTES.md](NOTES.md) has the finer ones.

### The ranking

An amount *matches* if it's exact, or short by no more than the allowance. The amount alone is never enough, and a listed payer counts as the customer. The strongest evidence comes first:

1. A person has decided.
2. The amount matches what the reference names.
3. It matches some of what the reference names.
4. It matches what the reference names, with invoices or credit notes added.
5. The reference names invoices, but the amount doesn't match. They're paid oldest first, and any excess remains on the receipt.
6. The payer is the customer, and the amount is exact for one invoice.
7. The payer is another customer, but the reference and the amount match.
8. The payer is the customer, and the amount is exact for a combination of invoices and credit notes.
9. The payer is the customer, and the amount is short by a fee, first for one invoice and then for a combination.
10. Only the payer is known. The receipt is part of any invoice that is large enough, or pays them all with some over.

Within a step, an exact amount wins, then fewer documents that the reference doesn't name, and then the date. Whatever is still level is a **tie**, and the receipt stays unresolved. Up to 10 options are shown and the rest are counted, which `--options-shown` changes.

Between receipts, the stronger goes first, and then the earlier. Receipts of the same strength and day that can't all be met are *contested*, and stay unresolved. So does any receipt that would take what an unresolved one might need.

### Fees

A shortfall within the allowance is written off as a fee, unless one of these explains it. They're tried in order:
- A later receipt names the invoice with others, and is exactly those others plus the shortfall. So 985.00 for an invoice of 1,000.00, and then 515.00 for that and one of 500.00, pay both in full.
- Another receipt, no larger than the shortfall, names one of the same invoices and could pay it.
- The customer's credit notes add up to it exactly. They're then used in its place.

A fee waits for you to confirm it with a decision in three cases, though a tie stays a tie:
- The reference names none of the invoices, and more than one document was guessed.
- The reference names invoices, and a document was added to them.
- The fee is larger than the receipt, as when 0.01 is sent to check the account.

### The search limit

The search considers up to 100,000 combinations for a receipt, which `--search-limit` changes. That's every combination of 16 open documents, up to four at a time of 39, three of 84, two of 446, and one beyond that. The whole account is always tried.

Where the limit may hide an equal or better match, an allocation waits to be confirmed. There are four cases:
1. It's a match by payer and amount, and the payer could be another customer who has an untried combination of that many documents or fewer.
2. It has credit notes in place of a fee that tied with one for such a customer, who has an untried combination of that many credit notes or fewer.
3. It has a part payment, or a fee as large as one of its invoices, or credit in place of such a fee, and the reference names too many open documents to try every choice of them.
4. The reference names invoices that the amount doesn't match, and something untried could add up to the amount and rank higher.

## Limits

**A match can be wrong.**
- One invoice less a fee is applied, though it can match by chance, so those proposals most need a look. That's so even if an exact combination lies past the search limit, unless the reference names only other invoices.
- With many invoices open, a reference that names too few may be completed to the cent by the wrong ones.
- A second payment of another customer's invoice can pay one of the payer's own, if it's exact.
- An exact last installment can be contested by a weaker receipt of the same day.

**A name or a reference can be misread.**
- MUELLER isn't Müller, though MULLER is.
- An id that isn't in the books counts as no reference, and so does INV-2001 in "INV-2001/01".
- "1042" names both INV-1042 and PRO-1042, and a part payment goes to the older.
- After INV-2031, each of "2027", "Sept 2027", "janvier 2027", "2027 Jan", "Q1 2027", ",2027" and "/2027/01/07" also names INV-2027. So does "2031 Jan 2027".
- "7 Jan" can name a document whose id is 7. Even from a payer who isn't recognized, "INV-1001 1 of 3" spends a credit note whose id is 3.
- "INV-1001-A/C" and "inv 1001 a/c" name INV-1001A. So does "INV-1001 A/C" if INV-1001 isn't in your files, and it always names an id that is written `INV-1001 A`.

**A fee can be written off that no bank took.**
- A receipt that names nothing doesn't hold off a fee, even if it's just the missing amount.
- A later receipt only makes up a shortfall if it's exact for its other invoices, as they're open at the short receipt's turn. So it doesn't if it's short too, makes up two shortfalls, or follows an unposted part payment of them.
- That later receipt can have its turn first, as when the short one names no invoice. It's then matched as if the invoice were wholly open.
- A decision with an amount can write off a fee on an invoice that stays open.

**The journal needs some care.**
- A second `--post` can settle a tie, even with a fee, once other receipts are posted.
- A journal that is cut inside its last amount is accepted.
- A second `--journal` replaces the first, and posting parts a journal from its hard links.
- If the disk fails just as the new journal is put in place, the exit code is 3 though the whole batch may be there. The next run shows whether it is.

## What's proved and what's tested

The proofs cover the library's function `matcher.settle`, for any records and settings, whenever it returns.

**These are proved of the money:**
- Every invoice, receipt and credit note has an account that holds it unchanged, and there are no other accounts.
- Each receipt equals what was applied plus what remains. Each invoice equals its payments, credits, fees and unpaid balance.
- Each credit note equals what was used plus what remains, and is only set against its own customer's invoices.
- Those amounts are the sums of the posted and the new entries, and no balance is negative.
- Every receipt has an outcome, and its new entries are just those of the allocation that is shown as applied. The ledger never has to refuse one of them.

**These are proved of new fees,** in the terms of [src/fee_rules.stet](src/fee_rules.stet). They take as given what a reference or a decision names, which customer a payer is, and which posted receipts still count. Working those out is only tested.
- A receipt's fees are within the allowance, and a posted receipt gets none.
- No other receipt is left unapplied that is no larger than the fee, names one of the same invoices and could pay it.
- Unless you decided on it, no credit notes that the receipt could have used add up to the fee. That's proved for wholly unused notes that the reference doesn't name, as many at a time as the search limit allows among all of the customer's notes.
- Unless you decided on it, no fee is written off in the three cases under "Fees" that wait.

**These are proved of the journal:**
- The ledger has just the posted entries that were passed in, and more of a posted receipt is applied only if it has a decision.
- `new_postings` has each new entry once, and no other.
- The command saves the journal only with `--post`, and only after the report was printed.
- Adding rows to a journal's text keeps the old text at the start, byte for byte.

**These are proved of the input and of ties:**
- Books with no decisions and no posted entries are refused only for a repeated id or a total that is too large.
- Books that are accepted in one order are accepted in any, with the very same settlement.
- An allocation has the same rank whether its payer is listed for the customer or is the customer.
- An allocation that is found and ranks with the best so far is kept or counted beside it. A receipt with several best allocations at its turn is marked unresolved, with those options.

**Everything else is only tested.** A matcher that applied nothing, paid the wrong invoice or ignored a decision would keep all of the above. So these rest on tests:
- The right invoices are paid, and every tie is found and stays unresolved to the end. Besides examples, a slow, plain matcher that tries every subset has to agree with the real one on small generated books.
- A low search limit has a receipt wait in the four cases, and never breaks a tie between two customers. In other cases it can hide a better match without warning.
- A later receipt makes up a shortfall, and a listed payer's receipts end as the customer's own do.
- The reasons are true, a printed decision applies just its allocation, and how the ids sort never decides who is paid.
- The command reads your files correctly and refuses invalid ones, and its report and the journal's rows say what the library worked out.
- A new journal is accepted again, and a kill, a power cut or a second run at the same time leaves all of a batch or none.
- Nothing panics or overflows, even with totals near 2^63 cents.

## Speed

100,000 invoices and as many receipts take about four seconds, with `--post` too, and half that once they're posted. A list of 100,000 payers adds little. For receipts with no reference, the time grows with their number times their customer's open invoices. These books cost the most:

| Books | Cost |
|-|-|
| One customer's 10,000 invoices, and as many receipts with no reference | 6 s if the amounts match, and a minute if not |
| The same, with receipts that give a number alone and don't match it | 3 s |
| 4,000 identical invoices, and as many receipts of one day with no reference | 1.5 GB, or 400 MB for 2,000 |
| 4,000 overpayments from a customer with 8,000 open invoices | 2 s |
| A part payment that names 20,000 invoices of one due date | 25 s and 14 GB |
| A receipt that ties among thousands of combinations | 25 ms |
| 100,000 fees from a customer with 1,000 open credit notes | 5 s |
| 20,000 receipts from a payer who is listed for 1,000 customers | 30 s and 2 GB |
