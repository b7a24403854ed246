import ./samples { credit, day, invoice, posting, receipt }

fn sample_ledger() -> Ledger {
  books = Books {
    invoices: [invoice("A", 100), invoice("B", 100)],
    receipts: [receipt("R", 70)],
    credits: [credit("C", 25), credit("D", 25, "Birch")],
  }

  Ledger.open(books, 5)
}

fn entry(source: Source, amount: Amount, to: Str = "A") -> Entry {
  Entry { receipt: "R", invoice: to, source, amount }
}

test "a payment, a credit and a fee settle an invoice" {
  var ledger = sample_ledger()
  ledger.post(entry(:payment, 70))
  ledger.post(entry(:credit("C"), 25))
  ledger.post(entry(:fee, 5))
  expect ledger.invoices.get("A")
    == InvoiceAccount { invoice: invoice("A", 100), paid: 70, credited: 25, fees: 5, unpaid: 0 }
  expect ledger.receipts.get("R")?.remaining == 0
  expect ledger.credits.get("C")?.remaining == 0
}

test "an entry that would break a rule is refused" {
  var ledger = sample_ledger()
  expect ledger.post(entry(:payment, 100.01)) fails :invoice_overpaid
  expect ledger.post(entry(:payment, 70.01)) fails :receipt_overspent
  expect ledger.post(entry(:credit("D"), 1)) fails :another_customers_credit
  expect ledger.post(entry(:credit("E"), 1)) fails :unknown_record
  expect ledger.post(entry(:payment, 1, to: "Z")) fails :unknown_record
}

test "a credit or an allowance that one invoice used up is gone for the next" {
  var ledger = sample_ledger()
  ledger.post(entry(:credit("C"), 25))
  ledger.post(entry(:fee, 5))
  expect ledger.post(entry(:credit("C"), 0.01, to: "B")) fails :credit_overspent
  expect ledger.post(entry(:fee, 0.01, to: "B")) fails :fee_too_large
}

test "two records of one kind can't share an id" {
  expect Ledger.open(Books { invoices: [invoice("A", 1), invoice("A", 2)] }, 0) fails DuplicateId {
    kind: :invoice,
    id: "A",
  }

  expect Ledger.open(Books { receipts: [receipt("A", 1), receipt("A", 1)] }, 0) fails DuplicateId {
    kind: :receipt,
    id: "A",
  }

  expect Ledger.open(Books { credits: [credit("A", 1), credit("A", 2)] }, 0) fails DuplicateId {
    kind: :credit,
    id: "A",
  }
}

test "posted entries are in the accounts, and new ones get only what they left" {
  var ledger = sample_ledger()
  ledger.bring_forward(posting("R", "A", 60))
  ledger.bring_forward(posting("R", "A", 25, :credit("C")))
  expect ledger.post(entry(:payment, 10.01)) fails :receipt_overspent
  expect ledger.post(entry(:credit("C"), 0.01)) fails :credit_overspent
  ledger.post(entry(:payment, 4))
  expect ledger.invoices.get("A")
    == InvoiceAccount { invoice: invoice("A", 100), paid: 64, credited: 25, unpaid: 11 }
  expect ledger.receipts.get("R")?.opening == 10 and ledger.receipts.get("R")?.remaining == 6
  expect ledger.entries == [entry(:payment, 4)]
}

test "a posted fee may be above the allowance, and a posted receipt gets no new one" {
  var ledger = sample_ledger()
  ledger.bring_forward(each(posting("R", "A", 30, :fee), posting("R", "A", 1)))
  expect ledger.post(entry(:fee, 0.01)) fails :fee_too_large
}

test "a posted entry that doesn't fit the records is refused" {
  var ledger = sample_ledger()
  paid = posting("R", "A", 70)
  expect ledger.bring_forward(Posting { ..paid, date: day(31) }) fails :different_date
  expect ledger.bring_forward(Posting { ..paid, customer: "ACME" }) fails :different_customer
  expect ledger.bring_forward(posting("R", "A", 1, :credit("D"))) fails :another_customers_credit
  expect ledger.bring_forward(posting("R", "A", 25.01, :credit("C"))) fails :credit_overspent
  expect ledger.bring_forward(
    each(posting("Z", "A", 1), posting("R", "Z", 1), posting("R", "A", 1, :credit("Z")))
  ) fails :unknown_record

  ledger.bring_forward(paid)
  expect ledger.bring_forward(posting("R", "B", 0.01)) fails :receipt_overspent
  expect ledger.bring_forward(posting("R", "A", 30.01, :fee)) fails :invoice_overpaid
}
