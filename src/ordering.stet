// Sorts the records, so that the order in which they came makes no difference.
part proofs/ordering

import time { Date }
import ./records { Books, Entry, ListedPayer, Money, Posting, has_same_records, has_unique_ids }

// The ids only decide the order in which things are listed, and never who is paid.
pub fn in_date_order(books: Books) -> Books {
  claim has_unique_ids(result) == has_unique_ids(books) and has_same_records(result, books)

  Books {
    invoices: books.invoices.sorted_by(invoice => (invoice.due, invoice.id[..])),
    receipts: books.receipts.sorted_by(receipt => (receipt.date, receipt.id[..])),
    credits: books.credits.sorted_by(credit => (credit.issued, credit.id[..])),
    decisions: books.decisions.sorted_by(decision => decision.receipt[..]),
    posted: books.posted.sorted_by(posting => listing_key(posting)),
    payers: in_name_order(books.payers),
  }
}

fn in_name_order(rows: [ListedPayer]) -> List<ListedPayer> {
  rows.sorted_by(row => (row.customer[..], row.payer[..]))
}

// Every field has a part in this, so only postings that are the same in all of them are level.
fn listing_key(posting: Posting) -> (Int, Str, Int, Str, Str, Money, Date, Str) {
  Entry { receipt, invoice, source, amount } = posting.entry
  (place, credit): (Int, Str) = match source {
    :credit(id) => (0, id)
    :payment => (1, "")
    :fee => (2, "")
  }

  (posting.batch, invoice, place, credit, receipt, amount, posting.date, posting.customer)
}
