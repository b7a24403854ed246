import ./records { Books, Decision, Money, Settings }
import ./samples { credit, invoice, posting, receipt }

test "an applied receipt, and the accounts" {
  books = Books {
    invoices: [invoice("A1", 1200)],
    receipts: [receipt("R1", 1175, "A1 C1")],
    credits: [credit("C1", 20)],
  }

  expect text(settlement.settle(books, Settings { fee_allowance: 5 })) == """
    APPLIED (1)
    R1: 1,175.00 on 2027-01-31 from Acme, "A1 C1"
      20.00 of credit note C1 set against A1
      1,175.00 paid to A1
      5.00 bank fee written off A1
      Why: the payer is the customer, the reference names what is paid, the amount is short by a fee within the allowance, and it came within a week of the due date.

    INVOICE  customer    amount      paid  credited  fees  unpaid
    A1       Acme      1,200.00  1,175.00     20.00  5.00    0.00
    total              1,200.00  1,175.00     20.00  5.00    0.00

    RECEIPT  payer    amount   applied  remaining
    R1       Acme   1,175.00  1,175.00       0.00
    total           1,175.00  1,175.00       0.00

    CREDIT NOTE  customer  amount   used  remaining
    C1           Acme       20.00  20.00       0.00
    total                   20.00  20.00       0.00

    """
}

test "a tie shows its options, and a contested receipt its rival" {
  books = Books {
    invoices: [invoice("A1", 10), invoice("A2", 10), invoice("A3", 10)],
    receipts: [receipt("R1", 10), receipt("R2", 31, on: 31)],
  }

  shown = text(settlement.settle(books, Settings { options_shown: 2 }))
  expect shown.starts_with("UNRESOLVED (2)\nR1: ")
  expect shown.contains(
    each(
      "  Option 1\n    10.00 paid to A1\n    Why: ",
      "  Option 2\n    10.00 paid to A2\n    Why: ",
      "  Options not shown: 1\n",
      "  Receipt R1 also has a claim to invoice A3.\n  Otherwise\n    10.00 paid to A1\n",
      "    1.00 remains\n",
      "    Decision: R1,A1=10.00,\n  Option 2\n",
      "    Decision: R1,A2=10.00,\n  Options not shown",
      "    Decision: R2,A1=10.00;A2=10.00;A3=10.00,\n",
    )
  )
}

test "a guessed combination less a fee is shown, to be confirmed" {
  books = Books {
    invoices: [invoice("INV-1", 412.30), invoice("INV-2", 596.45), invoice("INV-3", 1730)],
    receipts: [receipt("R1", 1000)],
  }

  expect text(settlement.settle(books, Settings { fee_allowance: 20 })).starts_with("""
    UNRESOLVED (1)
    R1: 1,000.00 on 2027-01-31 from Acme
      You have to confirm this with a decision, since it could match by chance.
        412.30 paid to INV-1
        587.70 paid to INV-2
        8.75 bank fee written off INV-2
        Why: the payer is the customer, the reference names none of the invoices,
    """)
}

test "a payer can't forge a line of the report" {
  books = Books { receipts: [receipt("R1", 10, "x\nAPPLIED", payer: "\u{1b}[2J")] }
  shown = text(settlement.settle(books))
  expect not shown.contains("\nAPPLIED") and not shown.contains("\u{1b}")
}

test "a tie between the readings of a number says so, and gives the decision for each" {
  books = Books {
    invoices: [invoice("INV-2027", 900), invoice("INV-2010", 500, due: 9)],
    receipts: [receipt("R1", 500, "Rent January 2027")],
  }

  expect text(settlement.settle(books)).contains(
    each(
      "  That's because the reference gives only a number, which may not mean an invoice.\n",
      "    Decision: R1,INV-2027=500.00,\n  Option 2\n",
      "    Decision: R1,INV-2010=500.00,\n\n",
    )
  )
}

test "an allocation that waits because of the search limit says so" {
  invoices = ["A1", "A2"].map(id => invoice(id, 50, "Acme Inc"))
    + ["B1", "B2", "B3"].map(id => invoice(id, 500, "Acme Ltd"))
  (amount, chance) = each((Money(100), ""), (99, "it could match by chance, and "))
  books = Books { invoices, receipts: [receipt("R1", amount)] }
  shown = text(settlement.settle(books, Settings { fee_allowance: 1, search_limit: 3 }))
  expect shown.contains(
    "with a decision, since {chance}the search limit may hide a match that is as good or better.\n"
  )
  expect shown.contains("    Decision: R1,A1=50.00;A2=50.00,\n")
}

test "a fee that waits says why, and gives the decision that applies it" {
  books = Books {
    invoices: [invoice("A1", 100)],
    receipts: [receipt("R1", 65, "A1")],
    credits: [credit("C1", 30)],
  }

  shown = text(settlement.settle(books, Settings { fee_allowance: 20 }))
  expect shown.contains(
    "with a decision, since it has both a fee and a document that the reference doesn't name.\n"
  )
  expect shown.contains("    Decision: R1,A1=100.00,C1=30.00\n")
}

test "a fee that is larger than its receipt says so" {
  books = Books { invoices: [invoice("A1", 20)], receipts: [receipt("R1", 0.01)] }
  expect text(settlement.settle(books, Settings { fee_allowance: 20 }))
    .contains("with a decision, since the fee is larger than the receipt.\n")
}

test "a fee that waits for two reasons gives both" {
  (reference, first) = each(
    ("INV-1001", "it has both a fee and a document that the reference doesn't name"),
    ("", "it could match by chance"),
  )
  books = Books {
    invoices: [invoice("INV-1001", 100)],
    receipts: [receipt("R1", 5, reference)],
    credits: [credit("CN-1", 80)],
  }

  expect text(settlement.settle(books, Settings { fee_allowance: 20 })).contains("""
      You have to confirm this with a decision, since {first}, and the fee is larger than the receipt.
        80.00 of credit note CN-1 set against INV-1001
        5.00 paid to INV-1001
        15.00 bank fee written off INV-1001
    """)
}

test "the search limit is given after the other reasons to wait" {
  books = Books {
    invoices: List.filled_by(17, at => invoice("INV-{1001 + at}", 100))
      + [invoice("INV-1018", 755), invoice("INV-1019", 855)],
    receipts: [receipt("R1", 1700, "INV-1001")],
  }

  expect text(settlement.settle(books, Settings { fee_allowance: 20 })).contains(
    "since it has both a fee and a document that the reference doesn't name, and the search limit may hide a match that is as good or better.\n"
  )
}

test "posted receipts come after the applied ones, with their entries and batches" {
  books = Books {
    invoices: [invoice("A1", 100), invoice("A2", 50), invoice("A3", 7)],
    receipts: [receipt("R1", 75), receipt("R2", 60), receipt("R3", 7)],
    credits: [credit("C1", 20)],
    posted: [
      posting("R2", "A2", 10, batch: 12),
      posting("R2", "A2", 40, batch: 2),
      posting("R1", "A1", 5, :fee),
      posting("R1", "A1", 75),
      posting("R1", "A1", 20, :credit("C1")),
    ],
  }

  shown = text(settlement.settle(books))
  expect shown.starts_with("APPLIED (1)\nR3: ")
  expect shown.contains("""
    due date.

    POSTED (2)
    R1: 75.00 on 2027-01-31 from Acme
      20.00 of credit note C1 set against A1, in batch 1
      75.00 paid to A1, in batch 1
      5.00 bank fee written off A1, in batch 1
      Why: it's in the journal.
    R2: 60.00 on 2027-01-31 from Acme
      40.00 paid to A2, in batch 2
      10.00 paid to A2, in batch 12
      10.00 remains
      Why: it's in the journal, and the rest waits for a decision that can apply it.

    INVOICE  customer  amount    paid  credited  fees  unpaid
    A1       Acme      100.00   75.00     20.00  5.00    0.00
    """)
}

test "what a decision adds to a posted receipt is listed apart from what was posted" {
  books = Books {
    invoices: [invoice("A1", 1000), invoice("A2", 30)],
    receipts: [receipt("R1", 1050)],
    decisions: [Decision { receipt: "R1", invoices: ["A2"] }],
    posted: [posting("R1", "A1", 1000)],
  }

  expect text(settlement.settle(books)).starts_with("""
    APPLIED (1)
    R1: 1,050.00 on 2027-01-31 from Acme
      30.00 paid to A2
      20.00 remains
      Why: a person chose this, and the amount is more than is owed.

    POSTED (1)
    R1: 1,050.00 on 2027-01-31 from Acme
      1,000.00 paid to A1, in batch 1
      20.00 remains
    """)
}
