import ../matcher { BatchTooLarge, InvalidDecision, InvalidPosting, Posting, report_text, settle }
import ./records { Settings }
import ./samples { credit, day, invoice, posting, receipt, show_entries }

const allowance = Settings { fee_allowance: 20 }

fn new_entries(books: Books) -> Text { show_entries(settle(books, allowance).ledger.entries) }

test "a posted receipt stays where it is, though a later one names its invoice" {
  var books = Books {
    invoices: [invoice("A1", 500), invoice("A2", 500, due: 60)],
    receipts: [receipt("R1", 500), receipt("R3", 500, "A1", on: 60)],
  }

  expect new_entries(books) == "A1 payment 500.00, A2 payment 500.00"
  books.posted = [posting("R1", "A1", 500)]
  settled = settle(books, allowance)
  expect settled.outcome("R1") is :posted and settled.outcome("R3") is :unmatched(:already_paid)
  expect settled.ledger.invoices.get("A2")?.unpaid == 500
}

test "the reference of a posted receipt doesn't keep another's from being completed" {
  books = Books {
    invoices: [invoice("A1", 1000), invoice("A2", 600)],
    receipts: [receipt("R1", 650, "A1"), receipt("R3", 950, "A1", on: 60)],
    posted: [posting("R1", "A1", 650)],
  }

  expect new_entries(books) == "A1 payment 350.00, A2 payment 600.00"
}

test "a posted fee stands, whatever the allowance and whatever explains it later" {
  books = Books {
    invoices: [invoice("A1", 1000)],
    receipts: [receipt("R1", 985, "A1")],
    credits: [credit("C1", 15)],
    posted: [posting("R1", "A1", 985), posting("R1", "A1", 15, :fee)],
  }

  ledger = settle(books, each(allowance, Settings {})).ledger
  expect ledger.invoices.get("A1")?.fees == 15 and ledger.entries.is_empty()
}

test "a receipt is posted while any of its entries is, and then doesn't hold off a fee" {
  books = Books {
    invoices: [invoice("A1", 100), invoice("A2", 100)],
    receipts: [receipt("R1", 5, "A1"), receipt("R2", 95, "A1")],
    posted: [posting("R1", "A2", 1, each(:payment, :fee))],
  }

  expect new_entries(books) == "A1 payment 95.00, A1 fee 5.00"
}

test "of two batches that overpay an invoice, the later one is refused" {
  late = posting("R1", "A1", 60, batch: 2)
  books = Books {
    invoices: [invoice("A1", 100)],
    receipts: [receipt("R1", 60), receipt("R2", 60)],
    posted: [late, posting("R2", "A1", 60)],
  }

  expect settle(books) fails InvalidPosting { posting: late, problem: :invoice_overpaid }
}

fn decision(receipt_id: Str, invoice_id: Str, amount: Amount? = none) -> Decision {
  var chosen = Decision { receipt: receipt_id, invoices: [invoice_id] }
  if amount is some(most) {
    chosen.caps.push(Cap { kind: :invoice, id: invoice_id, amount: most })
  }

  chosen
}

// R1 has 50.00 left after paying A1.
fn overpaid() -> Books {
  Books {
    invoices: [invoice("A1", 1000), invoice("A2", 60)],
    receipts: [receipt("R1", 1050, "A1 A2")],
    posted: [posting("R1", "A1", 1000)],
  }
}

test "what remains of a posted receipt is applied only by a decision, and with no fee" {
  expect new_entries(overpaid()) == ""
  expect new_entries(Books { ..overpaid(), decisions: [decision("R1", "A2")] })
    == "A2 payment 50.00"

  idle = each(decision("R1", "A1"), Decision { receipt: "R1", invoices: [] })
  expect settle(Books { ..overpaid(), decisions: [idle] }).outcome("R1") is :posted
}

test "an amount in a decision includes the payments, credit and fees that the receipt has posted" {
  var books = Books {
    invoices: [invoice("A1", 1000)],
    receipts: [receipt("R1", 500), receipt("R2", 7)],
    credits: [credit("C1", 100)],
    posted: [
      posting("R1", "A1", 360),
      posting("R1", "A1", 30, :credit("C1")),
      posting("R1", "A1", 10, :fee),
      posting("R2", "A1", 7),
    ],
  }

  books.decisions = [decision("R1", "A1", each(Amount(300), 400))]
  expect new_entries(books) == ""
  books.decisions = [decision("R1", "A1", 450)]
  expect new_entries(books) == "A1 payment 50.00"

  caps = [Cap { kind: :credit, id: "C1", amount: 45 }]
  books.decisions = [Decision { receipt: "R1", invoices: ["A1"], credits: ["C1"], caps }]
  expect new_entries(books) == "A1 credit C1 15.00, A1 payment 140.00"
}

test "a decision for a receipt that is posted in full does nothing, unless it would overrule that" {
  var books = overpaid()
  books.receipts[0].amount = 1000
  books.decisions = [Decision { receipt: "R1", invoices: ["A2", "A1"] }]
  expect new_entries(books) == ""

  books.decisions = [each(decision("R1", "A2"), Decision { receipt: "R1", invoices: [] })]
  expect settle(books) fails InvalidDecision { receipt: "R1", problem: :already_posted }
}

test "an old decision doesn't keep another receipt's reference from being completed" {
  books = Books {
    invoices: [invoice("A1", 1000), invoice("A2", 600)],
    receipts: [receipt("R1", each(Amount(650), 700)), receipt("R3", 950, "A1", on: 60)],
    decisions: [decision("R1", "A1", 650)],
    posted: [posting("R1", "A1", 650)],
  }

  expect new_entries(books) == "A1 payment 350.00, A2 payment 600.00"
}

test "no fee is written off that a decision gives the rest of a posted receipt to pay" {
  var books = overpaid()
  books.receipts = [receipt("R1", 1010), receipt("R2", 50, on: 1)]
  books.decisions = [decision("R1", "A2"), decision("R2", "A2")]
  expect new_entries(books) == "A2 payment 50.00, A2 payment 10.00"
}

test "the decision given for the rest of a posted receipt includes what it has posted" {
  books = Books {
    invoices: [invoice("A1", 100)],
    receipts: [receipt("R1", 90), receipt("R2", 90)],
    decisions: [decision("R1", "A1"), decision("R2", "A1")],
    posted: [posting("R1", "A1", 60)],
  }

  :contested(contest) = settle(books).outcome("R1") else panic("both need the last 40.00")
  expect show_entries(contest.allocation.entries) == "A1 payment 30.00"
  expect contest.allocation.decision() == decision("R1", "A1", 90)
}

test "an unmatched receipt could have paid a posted fee if it would have held that off" {
  books = Books {
    invoices: [
      invoice("A1", 100),
      invoice("A2", 100),
      invoice("A3", 100),
      invoice("B1", 5, "Birch"),
    ],
    receipts: [
      receipt("R1", 185),
      receipt("R2", 95),
      receipt("same", 15, "A2"),
      receipt("other invoice", 15, "A1", "Stranger"),
      receipt("both", 5, "A1 A2 A3"),
      receipt("decided", 1),
      receipt("larger", 15.01, "A2"),
      receipt("set aside", 15, "A2"),
      receipt("other customer", 15, "A2", "Birch"),
      receipt("no reference", 15),
      receipt("applied", 5, "A2 B1", "Stranger"),
    ],
    decisions: [decision("decided", "A3"), Decision { receipt: "set aside", invoices: [] }],
    posted: [
      posting("R1", "A1", 100),
      posting("R1", "A2", 85),
      posting("R1", "A2", 15, :fee),
      posting("R2", "A3", 95),
      posting("R2", "A3", 5, :fee),
    ],
  }

  settled = settle(books)
  expect settled.missed_fees.map((id, with_fees) => "{id}: {with_fees.join(" ")}").sorted()
    == ["both: R1 R2", "decided: R2", "other invoice: R1", "same: R1"]
  expect report_text(settled).contains(
    "\"A1 A2 A3\"\n  Why: the invoices that it names are already paid, and it could have paid the fee posted with R1 or with R2.\n"
  )
}

test "the new entries are one batch after the highest, in the order of the receipts' dates" {
  books = Books {
    invoices: [invoice("A1", 100), invoice("A2", 50), invoice("A3", 7)],
    receipts: [receipt("R1", 95), receipt("R2", 50, "A2", "Stranger", on: 31), receipt("R3", 7)],
    posted: [posting("R3", "A3", 3, batch: 7), posting("R3", "A3", 4, batch: 2)],
  }

  expect settle(books, allowance).new_postings() == [
    posting("R1", "A1", 95, batch: 8),
    posting("R1", "A1", 5, :fee, 8),
    Posting { ..posting("R2", "A2", 50, batch: 8), date: day(31) },
  ]
  expect settle(Books { ..books, posted: [] }).new_postings().all(posting => posting.batch == 1)
}

test "the last batch that can be numbered is accepted, but nothing can be posted after it" {
  var books = overpaid()
  books.posted[0].batch = Int.max_value()
  expect settle(books).new_postings().is_empty()
  books.decisions = [decision("R1", "A2")]
  expect settle(books).new_postings() fails BatchTooLarge {}
}

test "where README.md says that a second run settles a tie, with a fee" {
  var books = Books {
    invoices: [invoice("A1", 1000), invoice("A2", 1000)],
    receipts: [receipt("R1", 300, "A1 A2"), receipt("R2", 690, "A1", on: 31)],
  }

  first = settle(books, allowance)
  expect first.outcome("R1") is :tied(_)
  books.posted = first.new_postings()
  expect new_entries(books) == "A1 payment 300.00, A1 fee 10.00"
}
