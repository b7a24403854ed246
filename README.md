# Invoice payment settlement matcher

A library, with a small command, that works out which invoices each bank receipt pays. It handles part payments, receipts for several invoices, bank fees and credit notes, and gives a reason for each proposal. It leaves ties for a person, and accounts for every cent.

## The command

    stet build -o tmp/settle
    tmp/settle example/invoices.csv example/receipts.csv --credits example/credits.csv --fee-allowance 20

That prints [example/report.txt](example/report.txt): the receipts that need a person, those that were applied, and then the account of every invoice, receipt and credit note. It changes no file.

| File | Columns |
|-|-|
| invoices | `id`, `customer`, `issued`, `due`, `amount` (what is still open) |
| receipts | `id`, `payer`, `reference`, `date`, `amount` |
| `--credits` | `id`, `customer`, `issued`, `amount` |
| `--decisions` | `receipt`, `invoices`, `credits` |

The files are UTF-8 CSV, with dates like 2026-12-31 and amounts like 1200.50. `--fee-allowance` is the most that a bank may have taken from one receipt, and is 0 unless you set it. The exit code is 0 even if receipts are unresolved, 1 for an invalid record, 2 for a wrong option or an unreadable file, and 3 if output was lost.

**To resolve a tie,** confirm a guess or overrule a match, write down what the receipt pays, and run it again. Under each allocation of an unresolved receipt, the report prints `Decision: ` and the line to paste into the decisions file, in place of any that the receipt has. That applies exactly what was shown, unless another decision needs the same documents or another receipt could pay its fee.

    tmp/settle example/invoices.csv example/receipts.csv --credits example/credits.csv --fee-allowance 20 --decisions example/decisions.csv

In a line of your own, put semicolons between several ids, or name no invoice to leave the receipt unapplied. Any id may have an amount after it, as in `R-3,INV-1004=250.00;INV-1005,`. The decision then works as if no more than that were open on the invoice or credit note, so an invoice's amount covers payment, credit and fee together. The amount has to be more than zero, in whole cents, and no more than the document's own. A decision goes before the other receipts, so without amounts it can take what one of them had paid. A shortfall within the allowance becomes a fee.

## The library

Add this folder to your project with `stet add DIR books/matcher`. [matcher.stet](matcher.stet) lists the interface.

```stet
import time
import books/matcher { Books, Invoice, Receipt, Settings }

fn main() {
  day = time.Date.of(2027, 1, 5) else panic("that's a date")
  records = Books {
    invoices: [Invoice { id: "INV-1", customer: "Acme Ltd", issued: day, due: day, amount: 100.00 }],
    receipts: [Receipt { id: "R-1", payer: "ACME", reference: "", date: day, amount: 98.00 }],
  }
  settled = matcher.settle(records, Settings { fee_allowance: 5.00 })
  match settled.outcome("R-1") {
    :applied(allocation) => Console.print(allocation.evidence.reason())
    :tied(tie) => Console.print("choose among {tie.options.size}")
    :contested(contest) => Console.print("{contest.rivals[0].receipt} has a claim too")
    :unconfirmed(allocation) => Console.print("confirm that {allocation.evidence.reason()}")
    :unmatched(why) => Console.print(why.reason)
  }

  for id, account in settled.ledger.invoices { Console.print("{id}: {account.unpaid} unpaid") }
}
```

`allocation.decision()` gives the decision that applies an allocation, to add to `Books.decisions`. Its amounts are in `caps`. `evidence.doubt` says if the search limit is why an allocation waits, or a bare number is why it ties.

## How evidence is ranked

An amount *matches* if it's exact, or short by no more than the allowance. Strongest first:

1. A person's decision.
2. The amount matches what the reference names.
3. It matches some of what the reference names.
4. It matches what the reference names, with more invoices or a credit note added. For a payer who isn't recognized, only credit notes are added, and the amount has to be exact.
5. The reference names invoices, but the amount doesn't match. They're paid oldest first, and any excess remains on the receipt.
6. The payer is the customer, and the amount is exact for one invoice.
7. The payer is another customer, but the reference and the amount match.
8. The payer is the customer, and the amount is exact for a combination of invoices and credit notes.
9. The payer is the customer, and the amount is short by a fee: for one invoice, and then for a combination, which you have to confirm.
10. Only the payer is known. The receipt is part of any invoice that is large enough, or pays them all with some over.

At 2 and 5, a payer who is the customer goes before one who isn't recognized. The amount alone is never enough.

Among one receipt's allocations of the same strength, an exact amount wins, then fewer documents that the reference doesn't name, and then (except at 10) the date: within a week of the due date, before it, late, and lastly before the invoice was issued. Several invoices count as their worst. Whatever is still level is a **tie**, and the receipt stays unresolved. Up to 10 of its options are shown and the rest are counted, which `--options-shown` changes.

A number may be a year or an order's, as in "Rent January 2027" or "PO2027". So if a recognized payer's reference names their invoices by number alone (without the ids' letters, or where the ids have none), and the receipt would be paid at 5 but has an exact match at 6, both readings make a tie, whatever their dates.

A shortfall isn't a fee while another receipt, no larger than the shortfall, names one of the same invoices and could pay it. A decision counts as naming, and a receipt that you set aside or that comes from another customer doesn't count. The receipts are then installments, ranked as if there were no allowance, and the last may still be short by a fee.

Nor is it a fee if the customer's credit notes explain it to the cent. They're used in its place, which ranks at 4, or at 8 if the reference names none of the invoices. A credit note has to be issued by the receipt's date, and isn't added to a reference if another receipt names it. It replaces a fee even if other receipts name the same invoices, as on the last installment. A decision uses only the credit notes that it lists.

If the reference names none of the invoices, and the best allocation needs both a fee and a guess at more than one invoice or credit note, it could well be chance. The receipt stays unresolved and shows that allocation, until you **confirm** it with a decision. A single invoice less a fee is applied, but it can still match by chance, so those proposals most need a look.

Between receipts, the stronger goes first, and then the earlier. Receipts of the same strength and day that can't all be met stay unresolved, and so does any receipt that would take what an unresolved one might need.

The search considers up to 100,000 combinations for a receipt, which `--search-limit` changes. That's every combination for a customer with 16 open documents, up to four at a time for 39, three for 84, two for 446, and one beyond that. The whole account is always tried. Step 10 is skipped unless every combination was tried, and step 3 unless every choice of the named documents was.

Where the limit may hide an equal or better match, the allocation waits to be confirmed, and the report says that the limit is why. A tie stays a tie. These wait:
- A match by payer and amount, if the payer could be another customer for whom the limit left untried any combination of that many documents or fewer.
- Credit notes in place of a fee, if that fee tied with one for such a customer, and the limit left untried any combination of that many of their credit notes or fewer.
- A part payment, or a fee as large as one of the invoices, where the reference names more open documents than the limit can try every choice of.

## Limits

- One invoice less a fee is applied even if an exact combination lies past the search limit.
- A mention that reads as two of the payer's invoices names both, as 1042 does INV-1042 and PRO-1042. A part payment then goes to the older.
- A receipt that names nothing doesn't hold off a fee. 985.00 for an invoice of 1,000.00 is written off as 15.00 short, even if 15.00 with no reference is left unmatched.
- MUELLER isn't Müller, though MULLER is.

## What's proved and what's tested

The proofs cover `settle`, for any records and settings, whenever it returns. That it never panics or overflows is only tested, also with totals near the limit of 2^63 cents.

**Proved of the money:**
- Every record that was passed in has an account, which holds it unchanged, and there are no other accounts.
- Each receipt equals what was applied plus what remains.
- Each invoice equals its payments, credits, fees and unpaid balance.
- Each credit note equals what was used plus what remains, so none is spent twice. It's only ever set against its own customer's invoices.
- The fees written off for a receipt are within the allowance.
- What was applied, paid, credited, written off or used is the sum of the ledger's entries, and no balance is negative.
- Every receipt has an outcome. Its entries in the ledger are just those of the allocation that is shown as applied, so an unresolved or unmatched receipt has none.
- The ledger, which checks each entry as it's posted, never refuses one that the matcher applies.

**Proved of the input:**
- Books with no decisions are refused only for a repeated id or a total that is too large. Which decisions are refused is only tested.
- Books that are accepted in one order are accepted in any, with the very same settlement. The records are sorted by date and id for that, and it's only tested that how the ids sort never decides who is paid.

**Proved of each fee that is written off** ([src/fee_rules.stet](src/fee_rules.stet) has the exact terms):
- No other receipt is left unapplied that is no larger than the fee, names one of the same invoices and could pay it.
- Unless you decided on it, it isn't the sum of any credit notes that the receipt may use unasked and that are left wholly unused. That holds for as many notes at a time as the search limit reaches among all of the customer's. Notes that the reference names, or that are partly used, are only tested.
- Unless you decided on it or the reference names one of its invoices, it's on a single invoice, with no credit note that the reference doesn't name.

Those three take as given what a reference or a decision names, and which customer a payer is. Reading those is only tested.

**Ties are proved in two steps only.** An allocation that is found and ranks with the best so far is kept or counted beside it, and a receipt whose search ends with several is left unresolved with those options. It's only tested that the search finds every equally good allocation within its limit and passes them on, that they're ranked as described above, that the two readings of a number make a tie, and that the balances still have room for each option.

**Only tested.** A matcher would keep all of the above if it applied nothing, paid the wrong customer's invoice, ignored a decision, or took a fee on an invoice that stays open. So which invoices are paid rests on tests. Besides examples, there's a slow, plain matcher that tries every subset. On small generated books with references, credit notes, fees and decisions, every receipt has to end the same way in both, with the same options. The plain one has no search limit, so other tests check that a low limit hides only the options of a tie that are past it, never breaks a tie between two customers, and has a receipt wait just when it should. That an allocation's decision applies just that allocation is tested on those books too, and so is reading its line back, with odd characters in the ids. The reasons, reading CSV and printing the report are tested too.

100,000 invoices and as many receipts take about four seconds. Receipts with no references cost more. For one customer, the time grows with their invoices times those receipts: 10,000 of each take six seconds if the amounts match, and a minute if they don't. So does memory, if the invoices are identical and the receipts came on one day: 2,000 of each take 400 MB, and 4,000 take 1.5 GB. A receipt that names its invoices by number alone and doesn't match them costs about as much as one with no reference, since its exact match is looked for: 10,000 for one customer take three seconds. A receipt that ties among thousands of combinations takes about 25 ms. Each fee is checked against its customer's open credit notes, so 100,000 fees from one customer with 1,000 of them take five seconds.
