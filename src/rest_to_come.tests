// Examples of a shortfall that a later receipt pays along with other invoices.
import ../matcher { settle }
import ./examples { for_1001, paid_less_fee, run, show, to_1001 }
import ./records { Books, Decision, Invoice }
import ./samples { credit, invoice, receipt }

fn with_1002(amount: Amount) -> List<Invoice> {
  [invoice("INV-1001", 1000), invoice("INV-1002", amount)]
}

fn for_both(amount: Amount, on: Int = 34) -> Receipt {
  receipt("R2", amount, "INV-1001 INV-1002", on: on)
}

test "a shortfall that comes with the next payment isn't a fee, and uses no credit" {
  other: Amount = each(500, 980)
  credits = List.filled(each(0, 1), credit("CN-1", 15))
  expect run(with_1002(other), [for_1001("R1", 985), for_both(other + 15)], credits, fee: 20)
    == ["INV-1001 payment 985.00", "INV-1001 payment 15.00, INV-1002 payment {other}"]
}

test "the fee stays unless a later receipt names the invoice, and has just the shortfall for it" {
  next = each(
    for_both(500),
    for_both(516),
    for_both(515, on: 30),
    receipt("R2", 515, "INV-1002", on: 34),
    Receipt { ..for_both(515), payer: "Birch" },
  )
  invoices = with_1002(500) + [invoice("B1", 1, "Birch")]
  expect run(invoices, [for_1001("R1", 985), next], fee: 20)[0] == paid_less_fee
}

test "a later receipt that is set aside leaves the fee" {
  set_aside = Decision { receipt: "R2", invoices: [] }
  expect run(with_1002(500), [for_1001("R1", 985), for_both(515)], fee: 20, decided: [set_aside])
    == [paid_less_fee, "set_aside"]
}

test "of a small receipt and a later one that both have the shortfall, the earlier pays it" {
  both = [for_1001("R1", 985), for_both(515)]
  expect run(with_1002(500), both + [for_1001("R3", 15, on: 32)], fee: 20)
    == ["INV-1001 payment 985.00", "INV-1002 payment 500.00", "INV-1001 payment 15.00"]
  expect run(with_1002(500), both + [for_1001("R3", 15, on: 38)], fee: 20) == [
    "INV-1001 payment 985.00",
    "INV-1001 payment 15.00, INV-1002 payment 500.00",
    "already_paid",
  ]
}

test "the later receipt may deduct a credit note that it names" {
  receipts = [for_1001("R1", 985), receipt("R2", 415, "INV-1001 INV-1002 CN-1", on: 34)]
  expect run(with_1002(500), receipts, [credit("CN-1", 100)], fee: 20) == [
    "INV-1001 payment 985.00",
    "INV-1001 credit CN-1 15.00, INV-1002 credit CN-1 85.00, INV-1002 payment 415.00",
  ]
}

test "a posted fee stands though the next payment has the shortfall" {
  settings = Settings { fee_allowance: 20 }
  var books = Books { invoices: with_1002(500), receipts: [for_1001("R1", 985)] }
  books.posted = settle(books, settings).new_postings()
  books.receipts.push(for_both(515))
  settled = settle(books, settings)
  expect settled.ledger.invoices.get("INV-1001")?.fees == 15
  expect show(settled.outcome("R2")) == "INV-1002 payment 500.00"
}

test "a shortfall is left on the invoice that the later receipt names" {
  invoices = with_1002(500) + [invoice("INV-1003", 300)]
  receipts = [receipt("R1", 1285, "INV-1001 INV-1003"), for_both(515)]
  decided = List.filled(each(0, 1), Decision { receipt: "R1", invoices: ["INV-1001", "INV-1003"] })
  expect run(invoices, receipts, fee: 20, decided: decided) == [
    "INV-1003 payment 300.00, INV-1001 payment 985.00",
    "INV-1001 payment 15.00, INV-1002 payment 500.00",
  ]
}

test "a tie stays a tie, with no fee, if a later receipt makes up one of its options" {
  invoices = with_1002(500) + [invoice("INV-1003", 1000, due: 29)]
  expect run(invoices, [receipt("R1", 985, "INV-1001 INV-1003"), for_both(515)], fee: 20)[0]
    == "tie: INV-1003 payment 985.00 | INV-1001 payment 985.00"
}

test "where README.md says that a later receipt doesn't make up a shortfall" {
  part_paid = [for_1001("R1", 985), for_both(315), receipt("R0", 200, "INV-1002", on: 20)]
  expect run(with_1002(500), part_paid, fee: 20)[0] == paid_less_fee
  expect run(with_1002(980), [receipt("R1", 985), for_both(995)], fee: 20)
    == ["INV-1002 payment 980.00", "INV-1001 payment 995.00, INV-1001 fee 5.00"]
}

test "a decision goes first, so it can find that a later receipt pays the fee that was shown" {
  invoices = with_1002(500) + [invoice("INV-1003", 1000)]
  receipts = [
    receipt("R1", 985, "INV-1001 INV-1003"),
    for_both(515),
    receipt("R3", 500, "INV-1002", on: 32),
  ]
  expect run(invoices, receipts, fee: 20)[0].starts_with("tie: {paid_less_fee} | ")
  expect run(invoices, receipts, fee: 20, decided: [to_1001("R1")])[..2]
    == ["INV-1001 payment 985.00", "INV-1001 payment 15.00"]
}
