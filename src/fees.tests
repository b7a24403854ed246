// Examples of when a shortfall is a fee, and when an installment or credit explains it.
import ./examples { for_1001, only_1001, paid_less_fee, run, to_1001 }
import ./records { Decision }
import ./samples { credit, invoice, receipt }

test "a shortfall is a fee up to the allowance, and a part payment beyond it" {
  invoices = [invoice("A1", 100)]
  expect run(invoices, [receipt("R", 95, "A1")], fee: 5) == ["A1 payment 95.00, A1 fee 5.00"]
  expect run(invoices, [receipt("R", 94.99, "A1")], fee: 5) == ["A1 payment 94.99"]
  expect run(invoices, [receipt("R", 99.99, "A1")]) == ["A1 payment 99.99"]
}

test "the last installment can be short by a fee" {
  receipts = [receipt("R1", 60, "A1", on: 5), receipt("R2", 38, "A1", on: 20)]
  expect run([invoice("A1", 100)], receipts, fee: 5)
    == ["A1 payment 60.00", "A1 payment 38.00, A1 fee 2.00"]
}

// Installments go before a fee.

test "a shortfall that another receipt pays isn't a fee" {
  amounts: List<Amount> = [985, 15]
  first = each(0, 1)
  receipts = [for_1001("R1", amounts[first]), for_1001("R2", amounts[1 - first], on: each(30, 34))]
  credits = [credit("CN-1", 15)].first_items(each(0, 1)).map(one => one)
  decided = ["R1", "R2"].first_items(each(0, 1, 2)).map(id => to_1001(id))
  expect run(only_1001, receipts, credits, fee: 20, decided: decided)
    == receipts.map(one => "INV-1001 payment {one.amount}")
}

test "the fee goes with the last installment, however small" {
  expect run(only_1001, [for_1001("R1", 985), for_1001("R2", 10, on: 34)], fee: 20)
    == ["INV-1001 payment 985.00", "INV-1001 payment 10.00, INV-1001 fee 5.00"]
  expect run(only_1001, [for_1001("R1", 10), for_1001("R2", 985, on: 34)], fee: 20)
    == ["INV-1001 payment 10.00", "INV-1001 payment 985.00, INV-1001 fee 5.00"]
}

test "a second receipt that is larger, set aside or another customer's leaves the fee" {
  first = for_1001("R1", 985)
  expect run(only_1001, [first, for_1001("R2", each(985, 15.01), on: 34)], fee: 20)
    == [paid_less_fee, "already_paid"]

  set_aside = Decision { receipt: "R2", invoices: [] }
  expect run(only_1001, [first, for_1001("R2", 15, on: 34)], fee: 20, decided: [set_aside])
    == [paid_less_fee, "set_aside"]

  invoices = [invoice("INV-1001", 1000), invoice("B1", 500, "Birch")]
  expect run(invoices, [first, for_1001("R2", 15, "Birch", on: 34)], fee: 20)
    == [paid_less_fee, "other_customer"]
}

test "a payer who isn't recognized can pay the rest, even of an id that is only a number" {
  id = each("A1", "1001")
  receipts = [receipt("R1", 985, id), receipt("R2", 15, id, "J Smith", on: 34)]
  expect run([invoice(id, 1000)], receipts, fee: 20)
    == ["{id} payment 985.00", "{id} payment 15.00"]
}

test "a small receipt holds off a fee while it's unresolved, but not once it has paid elsewhere" {
  receipts = [receipt("R1", 985, "A1"), receipt("R2", 15, "A1 A2", on: 29)]
  expect run([invoice("A1", 1000), invoice("A2", 500)], receipts, fee: 20)
    == ["A1 payment 985.00", "tie: A1 payment 15.00 | A2 payment 15.00"]
  expect run([invoice("A1", 1000), invoice("A2", 15)], receipts, fee: 20)
    == ["A1 payment 985.00, A1 fee 15.00", "A2 payment 15.00"]
}

test "ruling out the fee on one side of a tie doesn't write it off on the other" {
  receipts = [receipt("R1", 985, "A1 A2"), receipt("R2", 15, each("A1", "A2"), on: 34)]
  expect run([invoice("A1", 1000), invoice("A2", 1000)], receipts, fee: 20)[0]
    == "tie: A1 payment 985.00 | A2 payment 985.00"
}

test "a receipt that names nothing doesn't hold off a fee" {
  expect run(only_1001, [for_1001("R1", 985), receipt("R2", 15, on: 34)], fee: 20)
    == [paid_less_fee, "no_fit"]
}

// So do credit notes.

const paid_less_credit = "INV-1001 credit CN-1 15.00, INV-1001 payment 985.00"

test "credit notes that explain a shortfall go before a fee, whether or not the payer is known" {
  receipts = [for_1001("R1", 985, each("Acme", "J Smith"))]
  fee = Balance(each(20, 0))
  expect run(only_1001, receipts, [credit("CN-1", 15)], fee: fee) == [paid_less_credit]
  expect run(only_1001, receipts, [credit("CN-1", 10), credit("CN-2", 5)], fee: fee)
    == ["INV-1001 credit CN-1 10.00, INV-1001 credit CN-2 5.00, INV-1001 payment 985.00"]
  expect run(only_1001, receipts, [credit("CN-1", 15), credit("CN-2", 15)], fee: fee)
    == ["tie: {paid_less_credit} | INV-1001 credit CN-2 15.00, INV-1001 payment 985.00"]
}

test "credit that is too small, too late, another customer's or not in the decision leaves the fee" {
  receipts = [for_1001("R1", 985, each("Acme", "J Smith"))]
  credits = [credit("CN-1", 10), credit("CN-2", 15, issued: 31), credit("CN-3", 15, "Birch")]
  expect run(only_1001, receipts, credits, fee: 20) == [paid_less_fee]
  expect run(only_1001, receipts, [credit("CN-1", 15)], fee: 20, decided: [to_1001("R1")])
    == [paid_less_fee]
}

test "credit isn't guessed for another customer, or where another receipt names it" {
  invoices = [invoice("INV-1001", 1000), invoice("B1", 500, "Birch")]
  credits = [credit("CN-1", 15)]
  expect run(invoices, [for_1001("R1", 985, "Birch")], credits, fee: 20) == [paid_less_fee]

  other = receipt("R2", 985, "CN-1", "J Smith", on: 34)
  expect run(invoices, [for_1001("R1", 985), other], credits, fee: 20)[0] == paid_less_fee
}

test "one credit note explains one shortfall" {
  invoices = [invoice("A1", 1000), invoice("A2", 500)]
  credits = [credit("C1", 15)]
  first = receipt("R1", 985, "A1")
  expect run(invoices, [first, receipt("R2", 485, "A2", on: 34)], credits, fee: 20)
    == ["A1 credit C1 15.00, A1 payment 985.00", "A2 payment 485.00, A2 fee 15.00"]
  expect run(invoices, [first, receipt("R2", 485, "A2")], credits, fee: 20)
    == ["contested: C1 by R2", "contested: C1 by R1"]
}

test "credit goes before a fee where the reference names too much or too little" {
  invoices = [invoice("A1", 1000), invoice("A2", 100)]
  expect run(invoices, [receipt("R", 985, "A1 A2")], [credit("C1", 15)], fee: 20)
    == ["A1 credit C1 15.00, A1 payment 985.00"]
  expect run(invoices, [receipt("R", 1085, "A1")], [credit("C1", 15)], fee: 20)
    == ["A1 credit C1 15.00, A1 payment 985.00, A2 payment 100.00"]

  // A1 alone is short by C1, but C2 explains all that the reference names.
  expect run(invoices, [receipt("R", 985, "A1 A2")], [credit("C1", 15), credit("C2", 115)], fee: 20)
    == ["A1 credit C2 115.00, A1 payment 885.00, A2 payment 100.00"]
}

test "a payer who isn't recognized gets no guess but credit that is exact" {
  invoices = [invoice("A1", 1000), invoice("A2", 60), invoice("2027", 500)]
  credits = [credit("C1", 100), credit("C2", 3)]
  outcomes = [("A1", 900), ("A1", 890), ("A1", 1060), ("2027", 497), ("2027", 400)].flat_map(
    ((reference, amount)) => run(
      invoices,
      [receipt("R", Money.units(100 * amount), reference, "J Smith")],
      credits,
      fee: 20,
    )
  )
  expect outcomes == [
    "A1 credit C1 100.00, A1 payment 900.00",
    "A1 payment 890.00",
    "A1 payment 1000.00",
    "2027 credit C2 3.00, 2027 payment 497.00",
    "unknown_payer",
  ]
}

test "what is left of a credit note goes before a fee" {
  invoices = [invoice("A1", 100), invoice("A2", 200), invoice("A3", 500)]
  receipts = [receipt("R1", 97), receipt("R2", 198)]
  decided = [Decision { receipt: "R1", invoices: ["A1"], credits: ["C1"] }]
  limit = Size(each(0, 100_000))
  expect run(invoices, receipts, [credit("C1", 5)], fee: 5, decided: decided, limit: limit)[1]
    == "A2 credit C1 2.00, A2 payment 198.00"
}

test "a credit note explains the shortfall of the last installment" {
  expect run(
    only_1001,
    [for_1001("R1", 500), for_1001("R2", 485, on: 34)],
    [credit("CN-1", 15)],
    fee: 20,
  ) == ["INV-1001 payment 500.00", "INV-1001 credit CN-1 15.00, INV-1001 payment 485.00"]
}

test "a duplicate payment doesn't keep a credit note from explaining a shortfall" {
  expect run(
    only_1001,
    [for_1001("R1", 985), for_1001("R2", 985, on: 34)],
    [credit("CN-1", 15)],
    fee: 20,
  ) == [paid_less_credit, "already_paid"]
}

test "a credit note that another receipt names is left for it" {
  invoices = [invoice("INV-1001", 1000), invoice("INV-1002", 600)]
  receipts = [
    for_1001("R1", 500),
    for_1001("R2", 485, on: 34),
    receipt("R3", 585, "INV-1002 CN-1", on: 38),
  ]
  expect run(invoices, receipts, [credit("CN-1", 15)], fee: 20) == [
    "INV-1001 payment 500.00",
    "INV-1001 payment 485.00, INV-1001 fee 15.00",
    "INV-1002 credit CN-1 15.00, INV-1002 payment 585.00",
  ]
}

test "credit explains all that a reference names, unless another receipt could pay that much" {
  invoices = [invoice("A1", 1000), invoice("A2", 100)]
  credits = [credit("C1", 15), credit("C2", 115)]
  first = receipt("R1", 985, "A1 A2")
  expect run(invoices, [first, receipt("R2", 500, "A1", on: 34)], credits, fee: 20)[0]
    == "A1 credit C2 115.00, A1 payment 885.00, A2 payment 100.00"
  expect run(invoices, [first, receipt("R2", 50, "A2", on: 34)], credits, fee: 20)
    == ["A1 credit C1 15.00, A1 payment 985.00", "A2 payment 50.00"]
}

test "credit isn't guessed for an installment that is short by more than a fee" {
  expect run(
    only_1001,
    [for_1001("R1", 500), for_1001("R2", 400, on: 34)],
    [credit("CN-1", 100)],
    fee: 20,
  ) == ["INV-1001 payment 500.00", "INV-1001 payment 400.00"]
}

test "credit notes that are only found one at a time make one allocation, and not a tie" {
  credits = [credit("C1", 16), credit("C2", 14)]
  expect run([invoice("A1", 100)], [receipt("R", 70, "A1")], credits, fee: 20, limit: 0)
    == ["A1 credit C1 16.00, A1 credit C2 14.00, A1 payment 70.00"]
}

test "credit goes before a fee even if the customer has too many invoices to try in pairs" {
  invoices = List.filled_by(500, at => invoice("B{at}", 5000)) + [invoice("INV-1001", 1000)]
  expect run(invoices, [receipt("R", 985)], [credit("CN-1", 15)], fee: 20) == [paid_less_credit]
}
