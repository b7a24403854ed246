// Examples of receipts that want the same documents.
import ./examples { run }
import ./samples { credit, invoice, receipt }

test "a later receipt that names an invoice goes before an earlier one that doesn't" {
  receipts = [receipt("R1", 100, on: 5), receipt("R2", 100, "A1", on: 20)]
  expect run([invoice("A1", 100), invoice("A2", 100)], receipts)
    == ["A2 payment 100.00", "A1 payment 100.00"]
}

test "a receipt that names just its invoice goes before an earlier one that lists several" {
  receipts = [receipt("R1", 100, "A1 A2", on: 29), receipt("R2", 100, "A1")]
  expect run([invoice("A1", 100), invoice("A2", 100, due: 50)], receipts)
    == ["A2 payment 100.00", "A1 payment 100.00"]
}

test "a second payment of one invoice isn't moved to another" {
  receipts = [receipt("R1", 100, "A1", on: 6), receipt("R2", 100, "A1", on: 5)]
  expect run([invoice("A1", 100), invoice("A2", 100)], receipts)
    == ["already_paid", "A1 payment 100.00"]
}

test "receipts of one day with an equal claim to an invoice all stay unresolved" {
  receipts = [receipt("R1", 100, "A1"), receipt("R2", 100, "A1"), receipt("R3", 100, "A1")]
  expect run([invoice("A1", 100)], receipts)
    == ["contested: A1 by R2", "contested: A1 by R1", "contested: A1 by R1"]
}

test "receipts of one day with an equal claim to a credit note both stay unresolved" {
  receipts = [receipt("R1", 80, "A1 C1"), receipt("R2", 80, "A2 C1")]
  expect run([invoice("A1", 100), invoice("A2", 100)], receipts, [credit("C1", 20)])
    == ["contested: C1 by R2", "contested: C1 by R1"]
}

test "receipts of one day share an invoice that has room for both" {
  receipts = [receipt("R1", 60, "A1"), receipt("R2", 40, "A1")]
  expect run([invoice("A1", 100)], receipts) == ["A1 payment 60.00", "A1 payment 40.00"]
}

test "a later receipt can take only what a tie doesn't need" {
  invoices = [invoice("A1", 100), invoice("A2", 100)]
  tied = receipt("R1", 30, "A1 A2", on: 1)
  expect run(invoices, [tied, receipt("R2", 70, "A1")])[1] == "A1 payment 70.00"
  expect run(invoices, [tied, receipt("R2", 70.01, "A1")])[1] == "contested: A1 by R1"
}

test "a tie holds the most that one of its options needs, and not what they need together" {
  invoices = [invoice("A1", 10), invoice("A2", 10), invoice("A3", 100)]
  tied = receipt("R1", 25, "A1 A2 A3")  // Its options pay 5, 15 and 25 of A3.
  expect run(invoices, [tied, receipt("R2", 75, "A3", on: 31)])[1] == "A3 payment 75.00"
  expect run(invoices, [tied, receipt("R2", 75.01, "A3", on: 31)])[1] == "contested: A3 by R1"
}

test "a large tie counts the options that it doesn't show, and holds them too" {
  invoices = List.filled_by(6, at => invoice("A{at}", 100))
  receipts = [receipt("R1", 100), receipt("R2", 600, on: 31)]
  settled = settle(Books { invoices, receipts }, Settings { options_shown: 2 })
  expect settled.outcomes.get("R1") is some(:tied(tie))
    and tie.options.size == 2
    and tie.not_shown == 4
  expect settled.outcomes.get("R2") is some(:contested(contest)) and contest.rivals.size == 6
}

test "a receipt that was passed over matches what a later one leaves" {
  receipts = [receipt("R1", 35, on: 5), receipt("R2", 15, on: 6)]
  expect run([invoice("A1", 10), invoice("A2", 10), invoice("A3", 30)], receipts)
    == ["A1 payment 10.00, A2 payment 10.00, A3 payment 15.00", "A3 payment 15.00"]
}

test "receipts that were passed over get turns until none of them matches" {
  invoices = [
    invoice("A1", 100),
    invoice("A2", 70),
    invoice("A3", 60),
    invoice("A4", 45),
    invoice("A5", 81),
  ]

  // Each of these matches only once the next has been applied.
  receipts = [receipt("R1", 135, on: 1), receipt("R2", 140, on: 2), receipt("R3", 90, on: 3)]
  expect run(invoices, receipts) == [
    "A4 payment 45.00, A5 payment 81.00",
    "A1 payment 10.00, A2 payment 70.00, A3 payment 60.00",
    "A1 payment 90.00",
  ]
}

test "where README.md says that a second payment of another customer's invoice pays the payer's own" {
  invoices = [invoice("B1", 250, "Birch"), invoice("A1", 250)]
  expect run(invoices, [receipt("R1", 250, "B1", "Birch"), receipt("R2", 250, "B1", on: 31)])
    == ["B1 payment 250.00", "A1 payment 250.00"]
}

test "where README.md says that a weaker receipt contests an exact last installment" {
  receipts = [
    receipt("R1", 400, "A1"),
    receipt("R2", 600, "A1", on: 34),
    receipt("R3", 100, "A1", on: 34),
  ]
  expect run([invoice("A1", 1000)], receipts)
    == ["A1 payment 400.00", "contested: A1 by R3", "contested: A1 by R2"]
}
