import ./examples { for_1001, only_1001, paid_less_fee, run, show, to_1001 }
import ./records { Amount, Balance, Cap, CreditNote, Decision, Invoice }
import ./samples { credit, invoice, listed, receipt, show_entries }

test "a receipt pays the invoices that it names" {
  invoices = [invoice("A1", 100), invoice("A2", 50), invoice("A3", 150)]
  expect run(invoices, [receipt("R", 150, "A1 A2")]) == ["A1 payment 100.00, A2 payment 50.00"]
}

test "an overpayment stays on the receipt" {
  settled = settle(Books { invoices: [invoice("A1", 100)], receipts: [receipt("R", 120, "A1")] })
  expect settled.ledger.receipts.get("R")?.remaining == 20
}

test "a second payment of one invoice isn't moved to another" {
  receipts = [receipt("R1", 100, "A1", on: 6), receipt("R2", 100, "A1", on: 5)]
  expect run([invoice("A1", 100), invoice("A2", 100)], receipts)
    == ["already_paid", "A1 payment 100.00"]
}

test "a named credit note is used once, and only by its own customer" {
  invoices = [invoice("A1", 100), invoice("A2", 100), invoice("B1", 100, "Birch")]
  receipts = [
    receipt("R1", 80, "B1 C1", payer: "Birch", on: 1),
    receipt("R2", 80, "A1 C1", on: 2),
    receipt("R3", 80, "A2 C1", on: 3),
  ]
  expect run(invoices, receipts, [credit("C1", 20)])
    == ["B1 payment 80.00", "A1 credit C1 20.00, A1 payment 80.00", "A2 payment 80.00"]
}

test "a parent company can pay the invoices of two customers" {
  invoices = [invoice("A1", 100), invoice("B1", 50, "Birch")]
  expect run(invoices, [receipt("R", 150, "A1 B1", payer: each("Acme", "Holdings"))])
    == ["A1 payment 100.00, B1 payment 50.00"]
}

test "a doubtful reference needs the amount to match" {
  invoices = [invoice("2027", 100), invoice("B1", 100, "Birch")]
  expect run(invoices, [receipt("R", 40, "rent 2027", payer: "Tenant")]) == ["unknown_payer"]
  expect run(invoices, [receipt("R", 100, "2027", payer: "J Doe")]) == ["2027 payment 100.00"]
  expect run(invoices, [receipt("R", 40, "B1", payer: "J Doe")]) == ["B1 payment 40.00"]
  expect run(invoices, [receipt("R", 40, "B1")]) == ["other_customer"]
}

test "a part payment of two invoices that are due together is a tie" {
  expect run([invoice("A1", 100), invoice("A2", 70)], [receipt("R", 30, "A1 A2")])
    == ["tie: A1 payment 30.00 | A2 payment 30.00"]
}

test "amounts too large to add up are refused" {
  huge: Money = 90_000_000_000_000_000
  books = Books { invoices: [invoice("A1", huge), invoice("A2", huge)] }
  expect settle(books) fails TotalTooLarge {}
}

test "a total of one cent under 2^63 is accepted, and the allowance counts toward it" {
  books = Books {
    invoices: [invoice("A1", Money.units(Int.max_value() - 100))],
    receipts: [receipt("R", 1, "A1")],
  }

  expect show(settle(books).outcome("R")) == "A1 payment 1.00"
  expect settle(books, Settings { fee_allowance: 0.01 }) fails TotalTooLarge {}
}

test "receipts of one day with an equal claim to an invoice all stay unresolved" {
  receipts = [receipt("R1", 100, "A1"), receipt("R2", 100, "A1"), receipt("R3", 100, "A1")]
  expect run([invoice("A1", 100)], receipts)
    == ["contested: A1 by R2", "contested: A1 by R1", "contested: A1 by R1"]
}

test "receipts of one day with an equal claim to a credit note both stay unresolved" {
  receipts = [receipt("R1", 80, "A1 C1"), receipt("R2", 80, "A2 C1")]
  expect run([invoice("A1", 100), invoice("A2", 100)], receipts, [credit("C1", 20)])
    == ["contested: C1 by R2", "contested: C1 by R1"]
}

test "receipts of one day share an invoice that has room for both" {
  receipts = [receipt("R1", 60, "A1"), receipt("R2", 40, "A1")]
  expect run([invoice("A1", 100)], receipts) == ["A1 payment 60.00", "A1 payment 40.00"]
}

test "a later receipt can take only what a tie doesn't need" {
  invoices = [invoice("A1", 100), invoice("A2", 100)]
  tied = receipt("R1", 30, "A1 A2", on: 1)
  expect run(invoices, [tied, receipt("R2", 70, "A1")])[1] == "A1 payment 70.00"
  expect run(invoices, [tied, receipt("R2", 70.01, "A1")])[1] == "contested: A1 by R1"
}

test "a tie holds the most that one of its options needs, and not what they need together" {
  invoices = [invoice("A1", 10), invoice("A2", 10), invoice("A3", 100)]
  tied = receipt("R1", 25, "A1 A2 A3")  // Its options pay 5, 15 and 25 of A3.
  expect run(invoices, [tied, receipt("R2", 75, "A3", on: 31)])[1] == "A3 payment 75.00"
  expect run(invoices, [tied, receipt("R2", 75.01, "A3", on: 31)])[1] == "contested: A3 by R1"
}

test "the payer and the amount find an invoice, several invoices, or a credit that was deducted" {
  invoices = [invoice("A1", 100), invoice("A2", 45), invoice("A3", 12), invoice("B1", 100, "Birch")]
  credits = [credit("C1", 7), credit("C2", 9, "Birch")]
  expect run(invoices, [receipt("R", 100)], credits) == ["A1 payment 100.00"]
  expect run(invoices, [receipt("R", 57)], credits) == ["A2 payment 45.00, A3 payment 12.00"]
  expect run(invoices, [receipt("R", 93)], credits) == ["A1 credit C1 7.00, A1 payment 93.00"]
  expect run(invoices, [receipt("R", 91)], credits) == ["A1 payment 91.00"]
  expect run(invoices, [receipt("R", 143)], credits, fee: 2)
    == ["confirm (chance): A1 payment 100.00, A2 payment 43.00, A2 fee 2.00"]
}

test "the amount alone is never enough" {
  expect run([invoice("A1", 100)], [receipt("R", 100, payer: each("", "Stranger"))])
    == ["unknown_payer"]
}

test "equal invoices, equal combinations, equal credits and namesakes are ties" {
  expect run([invoice("A1", 100), invoice("A2", 100, due: 31)], [receipt("R", 100)])
    == ["tie: A1 payment 100.00 | A2 payment 100.00"]
  expect run(
    [invoice("A1", 10), invoice("A2", 90), invoice("A3", 30), invoice("A4", 70)],
    [receipt("R", 100)],
  ) == ["tie: A1 payment 10.00, A2 payment 90.00 | A3 payment 30.00, A4 payment 70.00"]
  expect run([invoice("A1", 100)], [receipt("R", 80)], [credit("C1", 20), credit("C2", 20)])
    == ["tie: A1 credit C1 20.00, A1 payment 80.00 | A1 credit C2 20.00, A1 payment 80.00"]
  expect run([invoice("A1", 100, "Acme Inc"), invoice("A2", 100, "Acme Ltd")], [receipt("R", 100)])
    == ["tie: A1 payment 100.00 | A2 payment 100.00"]
}

test "an exact amount beats a fee, but a small fee doesn't beat a larger one" {
  invoices = [invoice("A1", 100), invoice("A2", 102)]
  expect run(invoices, [receipt("R", 100)], fee: 5) == ["A1 payment 100.00"]
  expect run(invoices, [receipt("R", 99)], fee: 5)
    == ["tie: A1 payment 99.00, A1 fee 1.00 | A2 payment 99.00, A2 fee 3.00"]
}

test "the date tells monthly invoices apart" {
  invoices = [invoice("A1", 100, due: 30), invoice("A2", 100, due: 60), invoice("A3", 100, due: 90)]
  expect run(invoices, [receipt("R", 100, on: 62)]) == ["A2 payment 100.00"]
}

test "only a reference can point to an invoice that isn't issued yet" {
  invoices = [invoice("A1", 100, due: 90)]
  expect run(invoices, [receipt("R", 100)]) == ["no_fit"]
  expect run(invoices, [receipt("R", 100, "A1")]) == ["A1 payment 100.00"]
}

test "a later receipt that names an invoice goes before an earlier one that doesn't" {
  receipts = [receipt("R1", 100, on: 5), receipt("R2", 100, "A1", on: 20)]
  expect run([invoice("A1", 100), invoice("A2", 100)], receipts)
    == ["A2 payment 100.00", "A1 payment 100.00"]
}

test "with only the payer to go on, a receipt pays part of an invoice, or all of them" {
  invoices = [invoice("A1", 30), invoice("A2", 40)]
  expect run(invoices, [receipt("R", 20)]) == ["tie: A1 payment 20.00 | A2 payment 20.00"]
  expect run(invoices, [receipt("R", 35)]) == ["A2 payment 35.00"]
  expect run(invoices, [receipt("R", 50)]) == ["no_fit"]
  expect run(invoices, [receipt("R", 75)]) == ["A1 payment 30.00, A2 payment 40.00"]
}

test "the date alone doesn't choose an invoice for a part payment" {
  expect run([invoice("A1", 30), invoice("A2", 40, due: 50)], [receipt("R", 20)])
    == ["tie: A1 payment 20.00 | A2 payment 20.00"]
}

test "a receipt that was passed over matches what a later one leaves" {
  receipts = [receipt("R1", 35, on: 5), receipt("R2", 15, on: 6)]
  expect run([invoice("A1", 10), invoice("A2", 10), invoice("A3", 30)], receipts)
    == ["A1 payment 10.00, A2 payment 10.00, A3 payment 15.00", "A3 payment 15.00"]
}

test "receipts that were passed over get turns until none of them matches" {
  invoices = [
    invoice("A1", 100),
    invoice("A2", 70),
    invoice("A3", 60),
    invoice("A4", 45),
    invoice("A5", 81),
  ]

  // Each of these matches only once the next has been applied.
  receipts = [receipt("R1", 135, on: 1), receipt("R2", 140, on: 2), receipt("R3", 90, on: 3)]
  expect run(invoices, receipts) == [
    "A4 payment 45.00, A5 payment 81.00",
    "A1 payment 10.00, A2 payment 70.00, A3 payment 60.00",
    "A1 payment 90.00",
  ]
}

test "a large tie counts the options that it doesn't show, and holds them too" {
  invoices = List.filled_by(6, at => invoice("A{at}", 100))
  receipts = [receipt("R1", 100), receipt("R2", 600, on: 31)]
  settled = settle(Books { invoices, receipts }, Settings { options_shown: 2 })
  expect settled.outcomes.get("R1") is some(:tied(tie))
    and tie.options.size == 2
    and tie.not_shown == 4
  expect settled.outcomes.get("R2") is some(:contested(contest)) and contest.rivals.size == 6
}

test "the amount picks from a reference that names too much" {
  invoices = [invoice("A1", 100), invoice("A2", 60), invoice("A3", 40)]
  expect run(invoices, [receipt("R", 60, "A1 A2 A3")]) == ["A2 payment 60.00"]
  expect run(invoices, [receipt("R", 58, "A1 A2 A3")], fee: 2) == ["A2 payment 58.00, A2 fee 2.00"]
  expect run(invoices, [receipt("R", 100, "A1 A2 A3")])
    == ["tie: A1 payment 100.00 | A2 payment 60.00, A3 payment 40.00"]
}

test "a small invoice isn't written off as a fee when the rest match without it" {
  invoices = [invoice("A1", 100), invoice("A2", 3)]
  expect run(invoices, [receipt("R", 100, each("A1 A2", ""))], fee: 5) == ["A1 payment 100.00"]
  expect run(invoices, [receipt("R", 99, each("A1 A2", ""))], fee: 5)
    == ["A1 payment 99.00, A1 fee 1.00"]
}

test "nor is it written off when the reference also names something that isn't the payer's" {
  invoices = [invoice("A1", 100), invoice("A2", 3), invoice("B1", 500, "Birch")]
  credits = [credit("C1", 50, "Birch")]
  reference = each("A1 A2 B1", "A1 A2 C1")
  expect run(invoices, [receipt("R", 100, reference)], credits, fee: 5) == ["A1 payment 100.00"]
  expect run(invoices, [receipt("R", 99, reference)], credits, fee: 5)
    == ["A1 payment 99.00, A1 fee 1.00"]
}

test "the amount completes a reference that names too little" {
  invoices = [invoice("A1", 100), invoice("A2", 60)]
  expect run(invoices, [receipt("R", 160, "A1")]) == ["A1 payment 100.00, A2 payment 60.00"]
  expect run(invoices, [receipt("R", 80, "A1")], [credit("C1", 20)])
    == ["A1 credit C1 20.00, A1 payment 80.00"]
}

test "a guess doesn't take what another receipt names" {
  invoices = [invoice("A1", 100), invoice("A2", 60)]
  installments = [receipt("R1", 80, "A1", on: 5), receipt("R2", 20, "A1", on: 9)]
  expect run(invoices, installments, [credit("C1", 20)]) == ["A1 payment 80.00", "A1 payment 20.00"]
  expect run(invoices, [receipt("R1", 160, "A1", on: 5), receipt("R2", 10, "A2", on: 9)])
    == ["A1 payment 100.00", "A2 payment 10.00"]
}

test "a receipt that names just its invoice goes before an earlier one that lists several" {
  receipts = [receipt("R1", 100, "A1 A2", on: 29), receipt("R2", 100, "A1")]
  expect run([invoice("A1", 100), invoice("A2", 100, due: 50)], receipts)
    == ["A2 payment 100.00", "A1 payment 100.00"]
}
