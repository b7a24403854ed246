import ../matcher { InvalidPosting, Settlement, settle }
import ./records { Settings }
import ./samples { credit, invoice, posting, receipt, show_entries }

const allowance = Settings { fee_allowance: 20 }

fn new_entries(books: Books) -> Text { show_entries(settle(books, allowance).ledger.entries) }

test "a posted receipt stays where it is, though a later one names its invoice" {
  var books = Books {
    invoices: [invoice("A1", 500), invoice("A2", 500, due: 60)],
    receipts: [receipt("R1", 500), receipt("R3", 500, "A1", on: 60)],
  }

  expect new_entries(books) == "A1 payment 500.00, A2 payment 500.00"
  books.posted = [posting("R1", "A1", 500)]
  settled = settle(books, allowance)
  expect settled.outcome("R1") is :posted and settled.outcome("R3") is :unmatched(:already_paid)
  expect settled.ledger.invoices.get("A2")?.unpaid == 500
}

test "the reference of a posted receipt doesn't keep another's from being completed" {
  books = Books {
    invoices: [invoice("A1", 1000), invoice("A2", 600)],
    receipts: [receipt("R1", 650, "A1"), receipt("R3", 950, "A1", on: 60)],
    posted: [posting("R1", "A1", 650)],
  }

  expect new_entries(books) == "A1 payment 350.00, A2 payment 600.00"
}

test "a posted fee stands, whatever the allowance and whatever explains it later" {
  books = Books {
    invoices: [invoice("A1", 1000)],
    receipts: [receipt("R1", 985, "A1")],
    credits: [credit("C1", 15)],
    posted: [posting("R1", "A1", 985), posting("R1", "A1", 15, :fee)],
  }

  ledger = settle(books, each(allowance, Settings {})).ledger
  expect ledger.invoices.get("A1")?.fees == 15 and ledger.entries.is_empty()
}

test "a receipt is posted while any of its entries is, and then doesn't hold off a fee" {
  books = Books {
    invoices: [invoice("A1", 100), invoice("A2", 100)],
    receipts: [receipt("R1", 5, "A1"), receipt("R2", 95, "A1")],
    posted: [posting("R1", "A2", 1, each(:payment, :fee))],
  }

  expect new_entries(books) == "A1 payment 95.00, A1 fee 5.00"
}

test "of two batches that overpay an invoice, the later one is refused" {
  late = posting("R1", "A1", 60, batch: 2)
  books = Books {
    invoices: [invoice("A1", 100)],
    receipts: [receipt("R1", 60), receipt("R2", 60)],
    posted: [late, posting("R2", "A1", 60)],
  }

  expect settle(books) fails InvalidPosting { posting: late, problem: :invoice_overpaid }
}
