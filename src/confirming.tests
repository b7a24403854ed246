// Examples of the fees that wait to be confirmed. limits.tests has what waits for the search limit.
import ../matcher { settle }
import ./examples { for_1001, only_1001, run, show, to_1001 }
import ./records { Amount, Books, CreditNote, Decision, Invoice, Settings }
import ./samples { credit, invoice, receipt }

// A combination that is guessed from the payer and the amount.

fn three_open() -> List<Invoice> {
  [invoice("INV-1", 412.30), invoice("INV-2", 596.45), invoice("INV-3", 1730)]
}

const two_less_fee = "INV-1 payment 412.30, INV-2 payment 587.70, INV-2 fee 8.75"

test "a round sum on account closes no invoices by chance" {
  books = Books { invoices: three_open(), receipts: [receipt("R1", 1000)] }
  settled = settle(books, Settings { fee_allowance: 20 })
  expect show(settled.outcome("R1")) == "confirm (chance): {two_less_fee}"
  expect settled.ledger.receipts.get("R1")?.remaining == 1000
  expect settled.ledger.invoices.all((_, account) => account.unpaid == account.invoice.amount)
}

test "a guessed credit note counts toward a combination, and so does the whole account" {
  expect run(three_open(), [receipt("R1", 1620)], [credit("C1", 100)], fee: 20)
    == ["confirm (chance): INV-3 credit C1 100.00, INV-3 payment 1620.00, INV-3 fee 10.00"]

  invoices = List.filled_by(50, at => invoice("A{at}", 100))
  expect run(invoices, [receipt("R1", 4990)], fee: 20)[0].starts_with("confirm (chance): ")
}

test "what a receipt would need once it's confirmed is kept from others" {
  first = receipt("R1", 1000)
  expect run(three_open(), [first, receipt("R2", 2738.76, on: 34)], fee: 20)
    == ["confirm (chance): {two_less_fee}", "contested: INV-1 by R1, INV-2 by R1"]
  expect run(three_open(), [first, receipt("R2", 1000, on: each(30, 34))], fee: 20)
    == ["confirm (chance): {two_less_fee}", "confirm (chance): {two_less_fee}"]
}

test "combinations less a fee that are equally well supported are still a tie" {
  invoices = [invoice("A1", 60), invoice("A2", 45), invoice("A3", 46)]
  expect run(invoices, [receipt("R", 103)], fee: 5) == [
    "tie: A1 payment 60.00, A2 payment 43.00, A2 fee 2.00 | A1 payment 60.00, A3 payment 43.00, A3 fee 3.00",
  ]
}

test "a combination less a fee is applied if a decision or the reference names all of it" {
  confirmed = Decision { receipt: "R1", invoices: ["INV-1", "INV-2"] }
  expect run(three_open(), [receipt("R1", 1000)], fee: 20, decided: [confirmed]) == [two_less_fee]
  expect run(three_open(), [receipt("R1", 1000, "INV-1 INV-2")], fee: 20) == [two_less_fee]
  expect run(three_open(), [receipt("R1", 1000, "INV-1")], fee: 20)
    == ["confirm (added_with_fee): {two_less_fee}"]
}

test "an exact combination, and one invoice less a fee, need no reference" {
  expect run(three_open(), [receipt("R1", 1008.75)], fee: 20)
    == ["INV-1 payment 412.30, INV-2 payment 596.45"]
  expect run(three_open(), [receipt("R1", 1720)], fee: 20)
    == ["INV-3 payment 1720.00, INV-3 fee 10.00"]
  expect run(three_open(), [receipt("R1", 1620, "C1")], [credit("C1", 100)], fee: 20)
    == ["INV-3 credit C1 100.00, INV-3 payment 1620.00, INV-3 fee 10.00"]
}

// A document that is added to a reference.

const three_notes: List<CreditNote> = [
  credit("CN-1", 120),
  credit("CN-2", 175),
  credit("CN-3", 190),
]

const all_three =
  "INV-1001 credit CN-1 120.00, INV-1001 credit CN-2 175.00, INV-1001 credit CN-3 190.00"

const one_note_and_fee = "INV-1001 credit CN-1 120.00, INV-1001 payment 865.00, INV-1001 fee 15.00"

test "a half payment doesn't close its invoice with guessed credit notes and a fee" {
  receipts = [receipt("R1", 500, "INV-1001 first half")]
  expect run(only_1001, receipts, three_notes, fee: 20)
    == ["confirm (added_with_fee): {all_three}, INV-1001 payment 500.00, INV-1001 fee 15.00"]
  expect run(only_1001, receipts, three_notes, fee: 20, decided: [to_1001("R1")])
    == ["INV-1001 payment 500.00"]
}

test "a credit note that is added to a reference waits only if there's a fee too" {
  expect run(only_1001, [for_1001("R1", 865)], three_notes, fee: 20)
    == ["confirm (added_with_fee): {one_note_and_fee}"]
  expect run(only_1001, [receipt("R1", 865, "INV-1001 CN-1")], three_notes, fee: 20)
    == [one_note_and_fee]
  expect run(only_1001, [for_1001("R1", 515)], three_notes, fee: 20)
    == ["{all_three}, INV-1001 payment 515.00"]
}

test "an invoice that is added to a reference waits if there's a fee" {
  invoices = [invoice("INV-1001", 10), invoice("INV-1002", 500)]
  expect run(invoices, [for_1001("R1", 500)], fee: 20) == [
    "confirm (added_with_fee): INV-1001 payment 10.00, INV-1002 payment 490.00, INV-1002 fee 10.00",
  ]
}

test "so does one of the payer's invoices, if the reference names only another customer's" {
  invoices = [invoice("INV-1001", 900, "Birch"), invoice("INV-1002", 510)]
  expect run(invoices, [for_1001("R1", 500)], fee: 20)
    == ["confirm (added_with_fee): INV-1002 payment 500.00, INV-1002 fee 10.00"]
}

// A fee that is larger than its receipt.

test "a fee that is larger than its receipt waits" {
  waits = "confirm (outsize_fee): "
  (amount, status) = each((Amount(0.01), waits), (Amount(9.99), waits), (Amount(10), ""))
  expect run([invoice("INV-1001", 20)], [receipt("R1", amount, each("", "INV-1001"))], fee: 20)
    == ["{status}INV-1001 payment {amount}, INV-1001 fee {20 - amount}"]
}

test "a cent that checks the account leaves the invoice to the real payment, or to exact credit" {
  invoices = [invoice("INV-1001", 20)]
  expect run(invoices, [receipt("R1", 0.01), receipt("R2", 20, on: 34)], fee: 20)
    == ["no_fit", "INV-1001 payment 20.00"]
  expect run(invoices, [for_1001("R1", 0.01)], [credit("CN-1", 19.99)], fee: 20)
    == ["INV-1001 credit CN-1 19.99, INV-1001 payment 0.01"]
}
