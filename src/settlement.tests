// The plainest examples, in which a receipt pays what it names.
import ./examples { run }
import ./samples { credit, invoice, receipt }

test "a receipt pays the invoices that it names" {
  invoices = [invoice("A1", 100), invoice("A2", 50), invoice("A3", 150)]
  expect run(invoices, [receipt("R", 150, "A1 A2")]) == ["A1 payment 100.00, A2 payment 50.00"]
}

test "an overpayment stays on the receipt" {
  settled = settle(Books { invoices: [invoice("A1", 100)], receipts: [receipt("R", 120, "A1")] })
  expect settled.ledger.receipts.get("R")?.remaining == 20
}

test "a named credit note is used once, and only by its own customer" {
  invoices = [invoice("A1", 100), invoice("A2", 100), invoice("B1", 100, "Birch")]
  receipts = [
    receipt("R1", 80, "B1 C1", payer: "Birch", on: 1),
    receipt("R2", 80, "A1 C1", on: 2),
    receipt("R3", 80, "A2 C1", on: 3),
  ]
  expect run(invoices, receipts, [credit("C1", 20)])
    == ["B1 payment 80.00", "A1 credit C1 20.00, A1 payment 80.00", "A2 payment 80.00"]
}

test "a parent company can pay the invoices of two customers" {
  invoices = [invoice("A1", 100), invoice("B1", 50, "Birch")]
  expect run(invoices, [receipt("R", 150, "A1 B1", payer: each("Acme", "Holdings"))])
    == ["A1 payment 100.00, B1 payment 50.00"]
}

test "a doubtful reference needs the amount to match" {
  invoices = [invoice("2027", 100), invoice("B1", 100, "Birch")]
  expect run(invoices, [receipt("R", 40, "rent 2027", payer: "Tenant")]) == ["unknown_payer"]
  expect run(invoices, [receipt("R", 100, "2027", payer: "J Doe")]) == ["2027 payment 100.00"]
  expect run(invoices, [receipt("R", 40, "B1", payer: "J Doe")]) == ["B1 payment 40.00"]
  expect run(invoices, [receipt("R", 40, "B1")]) == ["other_customer"]
}

test "a part payment of two invoices that are due together is a tie" {
  expect run([invoice("A1", 100), invoice("A2", 70)], [receipt("R", 30, "A1 A2")])
    == ["tie: A1 payment 30.00 | A2 payment 30.00"]
}
