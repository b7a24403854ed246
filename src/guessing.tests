// Examples in which the amount has to say which documents a receipt is for.
import ./examples { run }
import ./samples { credit, invoice, receipt }

test "the payer and the amount find an invoice, several invoices, or a credit that was deducted" {
  invoices = [invoice("A1", 100), invoice("A2", 45), invoice("A3", 12), invoice("B1", 100, "Birch")]
  credits = [credit("C1", 7), credit("C2", 9, "Birch")]
  expect run(invoices, [receipt("R", 100)], credits) == ["A1 payment 100.00"]
  expect run(invoices, [receipt("R", 57)], credits) == ["A2 payment 45.00, A3 payment 12.00"]
  expect run(invoices, [receipt("R", 93)], credits) == ["A1 credit C1 7.00, A1 payment 93.00"]
  expect run(invoices, [receipt("R", 91)], credits) == ["A1 payment 91.00"]
  expect run(invoices, [receipt("R", 143)], credits, fee: 2)
    == ["confirm (chance): A1 payment 100.00, A2 payment 43.00, A2 fee 2.00"]
}

test "the amount alone is never enough" {
  expect run([invoice("A1", 100)], [receipt("R", 100, payer: each("", "Stranger"))])
    == ["unknown_payer"]
}

test "equal invoices, equal combinations, equal credits and namesakes are ties" {
  expect run([invoice("A1", 100), invoice("A2", 100, due: 31)], [receipt("R", 100)])
    == ["tie: A1 payment 100.00 | A2 payment 100.00"]
  expect run(
    [invoice("A1", 10), invoice("A2", 90), invoice("A3", 30), invoice("A4", 70)],
    [receipt("R", 100)],
  ) == ["tie: A1 payment 10.00, A2 payment 90.00 | A3 payment 30.00, A4 payment 70.00"]
  expect run([invoice("A1", 100)], [receipt("R", 80)], [credit("C1", 20), credit("C2", 20)])
    == ["tie: A1 credit C1 20.00, A1 payment 80.00 | A1 credit C2 20.00, A1 payment 80.00"]
  expect run([invoice("A1", 100, "Acme Inc"), invoice("A2", 100, "Acme Ltd")], [receipt("R", 100)])
    == ["tie: A1 payment 100.00 | A2 payment 100.00"]
}

test "an exact amount beats a fee, but a small fee doesn't beat a larger one" {
  invoices = [invoice("A1", 100), invoice("A2", 102)]
  expect run(invoices, [receipt("R", 100)], fee: 5) == ["A1 payment 100.00"]
  expect run(invoices, [receipt("R", 99)], fee: 5)
    == ["tie: A1 payment 99.00, A1 fee 1.00 | A2 payment 99.00, A2 fee 3.00"]
}

test "the date tells monthly invoices apart" {
  invoices = [invoice("A1", 100, due: 30), invoice("A2", 100, due: 60), invoice("A3", 100, due: 90)]
  expect run(invoices, [receipt("R", 100, on: 62)]) == ["A2 payment 100.00"]
}

test "only a reference can point to an invoice that isn't issued yet" {
  invoices = [invoice("A1", 100, due: 90)]
  expect run(invoices, [receipt("R", 100)]) == ["no_fit"]
  expect run(invoices, [receipt("R", 100, "A1")]) == ["A1 payment 100.00"]
}

test "with only the payer to go on, a receipt pays part of an invoice, or all of them" {
  invoices = [invoice("A1", 30), invoice("A2", 40)]
  expect run(invoices, [receipt("R", 20)]) == ["tie: A1 payment 20.00 | A2 payment 20.00"]
  expect run(invoices, [receipt("R", 35)]) == ["A2 payment 35.00"]
  expect run(invoices, [receipt("R", 50)]) == ["no_fit"]
  expect run(invoices, [receipt("R", 75)]) == ["A1 payment 30.00, A2 payment 40.00"]
}

test "the date alone doesn't choose an invoice for a part payment" {
  expect run([invoice("A1", 30), invoice("A2", 40, due: 50)], [receipt("R", 20)])
    == ["tie: A1 payment 20.00 | A2 payment 20.00"]
}

test "the amount picks from a reference that names too much" {
  invoices = [invoice("A1", 100), invoice("A2", 60), invoice("A3", 40)]
  expect run(invoices, [receipt("R", 60, "A1 A2 A3")]) == ["A2 payment 60.00"]
  expect run(invoices, [receipt("R", 58, "A1 A2 A3")], fee: 2) == ["A2 payment 58.00, A2 fee 2.00"]
  expect run(invoices, [receipt("R", 100, "A1 A2 A3")])
    == ["tie: A1 payment 100.00 | A2 payment 60.00, A3 payment 40.00"]
}

test "a small invoice isn't written off as a fee when the rest match without it" {
  invoices = [invoice("A1", 100), invoice("A2", 3)]
  expect run(invoices, [receipt("R", 100, each("A1 A2", ""))], fee: 5) == ["A1 payment 100.00"]
  expect run(invoices, [receipt("R", 99, each("A1 A2", ""))], fee: 5)
    == ["A1 payment 99.00, A1 fee 1.00"]
}

test "nor is it written off when the reference also names something that isn't the payer's" {
  invoices = [invoice("A1", 100), invoice("A2", 3), invoice("B1", 500, "Birch")]
  credits = [credit("C1", 50, "Birch")]
  reference = each("A1 A2 B1", "A1 A2 C1")
  expect run(invoices, [receipt("R", 100, reference)], credits, fee: 5) == ["A1 payment 100.00"]
  expect run(invoices, [receipt("R", 99, reference)], credits, fee: 5)
    == ["A1 payment 99.00, A1 fee 1.00"]
}

test "the amount completes a reference that names too little" {
  invoices = [invoice("A1", 100), invoice("A2", 60)]
  expect run(invoices, [receipt("R", 160, "A1")]) == ["A1 payment 100.00, A2 payment 60.00"]
  expect run(invoices, [receipt("R", 80, "A1")], [credit("C1", 20)])
    == ["A1 credit C1 20.00, A1 payment 80.00"]
}

test "a guess doesn't take what another receipt names" {
  invoices = [invoice("A1", 100), invoice("A2", 60)]
  installments = [receipt("R1", 80, "A1", on: 5), receipt("R2", 20, "A1", on: 9)]
  expect run(invoices, installments, [credit("C1", 20)]) == ["A1 payment 80.00", "A1 payment 20.00"]
  expect run(invoices, [receipt("R1", 160, "A1", on: 5), receipt("R2", 10, "A2", on: 9)])
    == ["A1 payment 100.00", "A2 payment 10.00"]
}
