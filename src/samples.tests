// Short ways to write records in tests. Days are counted from 1 January 2027.
import time { Date }
import ./records {
  Amount, Batch, CreditNote, Entry, Invoice, ListedPayer, Posting, Receipt, Source,
}

pub fn day(number: Int) -> Date {
  Date.of(2027, 1, 1)?.plus_days(number) else panic("the tests use days near 2027")
}

// Invoices are issued 30 days before they are due.
pub fn invoice(id: Str, amount: Amount, customer: Str = "Acme", due: Int = 30) -> Invoice {
  Invoice { id, customer, issued: day(due - 30), due: day(due), amount }
}

pub fn receipt(
  id: Str,
  amount: Amount,
  reference: Str = "",
  payer: Str = "Acme",
  on: Int = 30,
) -> Receipt {
  Receipt { id, payer, reference, date: day(on), amount }
}

pub fn credit(id: Str, amount: Amount, customer: Str = "Acme", issued: Int = 0) -> CreditNote {
  CreditNote { id, customer, issued: day(issued), amount }
}

pub fn listed(payer: Str, customer: Str = "Acme") -> ListedPayer { ListedPayer { payer, customer } }

// An entry of a receipt that came on the usual day.
pub fn posting(
  receipt_id: Str,
  invoice_id: Str,
  amount: Amount,
  source: Source = :payment,
  batch: Batch = 1,
) -> Posting {
  entry = Entry { receipt: receipt_id, invoice: invoice_id, source, amount }
  Posting { batch, date: day(30), customer: "Acme", entry }
}

// Writes entries as in "A credit C 20.00, A payment 80.00".
pub fn show_entries(entries: [Entry]) -> Text {
  shown = entries.map(entry => match entry.source {
    :payment => "{entry.invoice} payment {entry.amount}"
    :fee => "{entry.invoice} fee {entry.amount}"
    :credit(id) => "{entry.invoice} credit {id} {entry.amount}"
  })

  shown.join(", ")
}
