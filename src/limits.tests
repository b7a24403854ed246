// Tries the rules on the search limit, by settling the same books with a low limit and with one
// that reaches every combination.
import ../matcher { settle }
import ./generated { misnamed_books, random_settings, seeds }
import ./model
import ./outcome { totals_taken }
import ./records { Books, DocumentKind, Money, Settings }

// Returns what the books' one receipt takes from each document, which is nothing unless it's
// applied.
fn taken(
  books: Books,
  fee_allowance: Money,
  search_limit: Size,
) -> Map<(DocumentKind, Text), Money> {
  totals_taken(settle(books, Settings { fee_allowance, search_limit }).ledger.entries)
}

const low_limits: List<Size> = [0, 3, 7, 20]
const high_limit = 100_000

test "if the amount doesn't match the reference, a low limit applies what a high one does, or nothing" (
  first: u32,
) {
  for seed in seeds(first) {
    books = misnamed_books(seed)
    allowance = random_settings(seed).fee_allowance
    paid = books.receipts[0]
    named = model.papers_of(books).filter(paper => paid.reference.words().has(paper.id))
    owed: Money = named.sum(paper => if paper.is_invoice { paper.left } else { -paper.left })
    if 0 <= owed - paid.amount <= allowance { continue }

    expected = taken(books, allowance, high_limit)
    for limit in low_limits {
      found = taken(books, allowance, limit)
      expect found.is_empty() or found == expected
    }
  }
}

test "a receipt that is exact for all of the customer's invoices pays them, whatever the limit" (
  first: u32,
) {
  for seed in seeds(first) {
    var books = misnamed_books(seed)
    for edit one in books.invoices { one.customer = "Acme" }
    for edit one in books.credits { one.customer = "Acme" }
    books.receipts[0].payer = "Acme"
    books.receipts[0].amount = books.invoices.sum(one => one.amount)

    // Invoices are only added to a reference less the credit notes that it names.
    named = books.receipts[0].reference.words().list()
    if books.credits.any(one => named.has(one.id))
        and not books.invoices.all(one => named.has(one.id)) {
      continue
    }

    all = Map.of(books.invoices, one => ((DocumentKind.invoice, Text(one.id)), Money(one.amount)))
    for limit in low_limits + [high_limit] {
      expect taken(books, random_settings(seed).fee_allowance, limit) == all
    }
  }
}
