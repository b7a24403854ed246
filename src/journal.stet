// What the posted entries leave for a run to do.
import ./ledger { Ledger }
import ./records { Books }

// Returns the books as the search sees them, which is without the posted receipts.
pub fn left_to_match(books: Books, ledger: Ledger) -> Books {
  Books {
    invoices: books.invoices,
    receipts: books.receipts.filter(receipt => not ledger.account_of(receipt.id).is_posted()),
    credits: books.credits,
    decisions: books.decisions.filter(
      decision => not ledger.account_of(decision.receipt).is_posted()
    ),
  }
}
