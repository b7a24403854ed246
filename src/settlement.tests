import ./examples { for_1001, only_1001, paid_less_fee, run, show, to_1001 }
import ./records { Amount, Balance, Cap, CreditNote, Decision, Invoice }
import ./samples { credit, invoice, listed, receipt, show_entries }

test "a receipt pays the invoices that it names" {
  invoices = [invoice("A1", 100), invoice("A2", 50), invoice("A3", 150)]
  expect run(invoices, [receipt("R", 150, "A1 A2")]) == ["A1 payment 100.00, A2 payment 50.00"]
}

test "an overpayment stays on the receipt" {
  settled = settle(Books { invoices: [invoice("A1", 100)], receipts: [receipt("R", 120, "A1")] })
  expect settled.ledger.receipts.get("R")?.remaining == 20
}

test "a second payment of one invoice isn't moved to another" {
  receipts = [receipt("R1", 100, "A1", on: 6), receipt("R2", 100, "A1", on: 5)]
  expect run([invoice("A1", 100), invoice("A2", 100)], receipts)
    == ["already_paid", "A1 payment 100.00"]
}

test "a named credit note is used once, and only by its own customer" {
  invoices = [invoice("A1", 100), invoice("A2", 100), invoice("B1", 100, "Birch")]
  receipts = [
    receipt("R1", 80, "B1 C1", payer: "Birch", on: 1),
    receipt("R2", 80, "A1 C1", on: 2),
    receipt("R3", 80, "A2 C1", on: 3),
  ]
  expect run(invoices, receipts, [credit("C1", 20)])
    == ["B1 payment 80.00", "A1 credit C1 20.00, A1 payment 80.00", "A2 payment 80.00"]
}

test "a parent company can pay the invoices of two customers" {
  invoices = [invoice("A1", 100), invoice("B1", 50, "Birch")]
  expect run(invoices, [receipt("R", 150, "A1 B1", payer: each("Acme", "Holdings"))])
    == ["A1 payment 100.00, B1 payment 50.00"]
}

test "a doubtful reference needs the amount to match" {
  invoices = [invoice("2027", 100), invoice("B1", 100, "Birch")]
  expect run(invoices, [receipt("R", 40, "rent 2027", payer: "Tenant")]) == ["unknown_payer"]
  expect run(invoices, [receipt("R", 100, "2027", payer: "J Doe")]) == ["2027 payment 100.00"]
  expect run(invoices, [receipt("R", 40, "B1", payer: "J Doe")]) == ["B1 payment 40.00"]
  expect run(invoices, [receipt("R", 40, "B1")]) == ["other_customer"]
}

test "a part payment of two invoices that are due together is a tie" {
  expect run([invoice("A1", 100), invoice("A2", 70)], [receipt("R", 30, "A1 A2")])
    == ["tie: A1 payment 30.00 | A2 payment 30.00"]
}

test "amounts too large to add up are refused" {
  huge: Money = 90_000_000_000_000_000
  books = Books { invoices: [invoice("A1", huge), invoice("A2", huge)] }
  expect settle(books) fails TotalTooLarge {}
}

test "a total of one cent under 2^63 is accepted, and the allowance counts toward it" {
  books = Books {
    invoices: [invoice("A1", Money.units(Int.max_value() - 100))],
    receipts: [receipt("R", 1, "A1")],
  }

  expect show(settle(books).outcome("R")) == "A1 payment 1.00"
  expect settle(books, Settings { fee_allowance: 0.01 }) fails TotalTooLarge {}
}

test "receipts of one day with an equal claim to an invoice all stay unresolved" {
  receipts = [receipt("R1", 100, "A1"), receipt("R2", 100, "A1"), receipt("R3", 100, "A1")]
  expect run([invoice("A1", 100)], receipts)
    == ["contested: A1 by R2", "contested: A1 by R1", "contested: A1 by R1"]
}

test "receipts of one day with an equal claim to a credit note both stay unresolved" {
  receipts = [receipt("R1", 80, "A1 C1"), receipt("R2", 80, "A2 C1")]
  expect run([invoice("A1", 100), invoice("A2", 100)], receipts, [credit("C1", 20)])
    == ["contested: C1 by R2", "contested: C1 by R1"]
}

test "receipts of one day share an invoice that has room for both" {
  receipts = [receipt("R1", 60, "A1"), receipt("R2", 40, "A1")]
  expect run([invoice("A1", 100)], receipts) == ["A1 payment 60.00", "A1 payment 40.00"]
}

test "a later receipt can take only what a tie doesn't need" {
  invoices = [invoice("A1", 100), invoice("A2", 100)]
  tied = receipt("R1", 30, "A1 A2", on: 1)
  expect run(invoices, [tied, receipt("R2", 70, "A1")])[1] == "A1 payment 70.00"
  expect run(invoices, [tied, receipt("R2", 70.01, "A1")])[1] == "contested: A1 by R1"
}

test "a tie holds the most that one of its options needs, and not what they need together" {
  invoices = [invoice("A1", 10), invoice("A2", 10), invoice("A3", 100)]
  tied = receipt("R1", 25, "A1 A2 A3")  // Its options pay 5, 15 and 25 of A3.
  expect run(invoices, [tied, receipt("R2", 75, "A3", on: 31)])[1] == "A3 payment 75.00"
  expect run(invoices, [tied, receipt("R2", 75.01, "A3", on: 31)])[1] == "contested: A3 by R1"
}

test "the payer and the amount find an invoice, several invoices, or a credit that was deducted" {
  invoices = [invoice("A1", 100), invoice("A2", 45), invoice("A3", 12), invoice("B1", 100, "Birch")]
  credits = [credit("C1", 7), credit("C2", 9, "Birch")]
  expect run(invoices, [receipt("R", 100)], credits) == ["A1 payment 100.00"]
  expect run(invoices, [receipt("R", 57)], credits) == ["A2 payment 45.00, A3 payment 12.00"]
  expect run(invoices, [receipt("R", 93)], credits) == ["A1 credit C1 7.00, A1 payment 93.00"]
  expect run(invoices, [receipt("R", 91)], credits) == ["A1 payment 91.00"]
  expect run(invoices, [receipt("R", 143)], credits, fee: 2)
    == ["confirm (chance): A1 payment 100.00, A2 payment 43.00, A2 fee 2.00"]
}

test "the amount alone is never enough" {
  expect run([invoice("A1", 100)], [receipt("R", 100, payer: each("", "Stranger"))])
    == ["unknown_payer"]
}

test "equal invoices, equal combinations, equal credits and namesakes are ties" {
  expect run([invoice("A1", 100), invoice("A2", 100, due: 31)], [receipt("R", 100)])
    == ["tie: A1 payment 100.00 | A2 payment 100.00"]
  expect run(
    [invoice("A1", 10), invoice("A2", 90), invoice("A3", 30), invoice("A4", 70)],
    [receipt("R", 100)],
  ) == ["tie: A1 payment 10.00, A2 payment 90.00 | A3 payment 30.00, A4 payment 70.00"]
  expect run([invoice("A1", 100)], [receipt("R", 80)], [credit("C1", 20), credit("C2", 20)])
    == ["tie: A1 credit C1 20.00, A1 payment 80.00 | A1 credit C2 20.00, A1 payment 80.00"]
  expect run([invoice("A1", 100, "Acme Inc"), invoice("A2", 100, "Acme Ltd")], [receipt("R", 100)])
    == ["tie: A1 payment 100.00 | A2 payment 100.00"]
}

test "an exact amount beats a fee, but a small fee doesn't beat a larger one" {
  invoices = [invoice("A1", 100), invoice("A2", 102)]
  expect run(invoices, [receipt("R", 100)], fee: 5) == ["A1 payment 100.00"]
  expect run(invoices, [receipt("R", 99)], fee: 5)
    == ["tie: A1 payment 99.00, A1 fee 1.00 | A2 payment 99.00, A2 fee 3.00"]
}

test "the date tells monthly invoices apart" {
  invoices = [invoice("A1", 100, due: 30), invoice("A2", 100, due: 60), invoice("A3", 100, due: 90)]
  expect run(invoices, [receipt("R", 100, on: 62)]) == ["A2 payment 100.00"]
}

test "only a reference can point to an invoice that isn't issued yet" {
  invoices = [invoice("A1", 100, due: 90)]
  expect run(invoices, [receipt("R", 100)]) == ["no_fit"]
  expect run(invoices, [receipt("R", 100, "A1")]) == ["A1 payment 100.00"]
}

test "a later receipt that names an invoice goes before an earlier one that doesn't" {
  receipts = [receipt("R1", 100, on: 5), receipt("R2", 100, "A1", on: 20)]
  expect run([invoice("A1", 100), invoice("A2", 100)], receipts)
    == ["A2 payment 100.00", "A1 payment 100.00"]
}

test "with only the payer to go on, a receipt pays part of an invoice, or all of them" {
  invoices = [invoice("A1", 30), invoice("A2", 40)]
  expect run(invoices, [receipt("R", 20)]) == ["tie: A1 payment 20.00 | A2 payment 20.00"]
  expect run(invoices, [receipt("R", 35)]) == ["A2 payment 35.00"]
  expect run(invoices, [receipt("R", 50)]) == ["no_fit"]
  expect run(invoices, [receipt("R", 75)]) == ["A1 payment 30.00, A2 payment 40.00"]
}

test "the date alone doesn't choose an invoice for a part payment" {
  expect run([invoice("A1", 30), invoice("A2", 40, due: 50)], [receipt("R", 20)])
    == ["tie: A1 payment 20.00 | A2 payment 20.00"]
}

test "a receipt that was passed over matches what a later one leaves" {
  receipts = [receipt("R1", 35, on: 5), receipt("R2", 15, on: 6)]
  expect run([invoice("A1", 10), invoice("A2", 10), invoice("A3", 30)], receipts)
    == ["A1 payment 10.00, A2 payment 10.00, A3 payment 15.00", "A3 payment 15.00"]
}

test "receipts that were passed over get turns until none of them matches" {
  invoices = [
    invoice("A1", 100),
    invoice("A2", 70),
    invoice("A3", 60),
    invoice("A4", 45),
    invoice("A5", 81),
  ]

  // Each of these matches only once the next has been applied.
  receipts = [receipt("R1", 135, on: 1), receipt("R2", 140, on: 2), receipt("R3", 90, on: 3)]
  expect run(invoices, receipts) == [
    "A4 payment 45.00, A5 payment 81.00",
    "A1 payment 10.00, A2 payment 70.00, A3 payment 60.00",
    "A1 payment 90.00",
  ]
}

test "a large tie counts the options that it doesn't show, and holds them too" {
  invoices = List.filled_by(6, at => invoice("A{at}", 100))
  receipts = [receipt("R1", 100), receipt("R2", 600, on: 31)]
  settled = settle(Books { invoices, receipts }, Settings { options_shown: 2 })
  expect settled.outcomes.get("R1") is some(:tied(tie))
    and tie.options.size == 2
    and tie.not_shown == 4
  expect settled.outcomes.get("R2") is some(:contested(contest)) and contest.rivals.size == 6
}

test "the amount picks from a reference that names too much" {
  invoices = [invoice("A1", 100), invoice("A2", 60), invoice("A3", 40)]
  expect run(invoices, [receipt("R", 60, "A1 A2 A3")]) == ["A2 payment 60.00"]
  expect run(invoices, [receipt("R", 58, "A1 A2 A3")], fee: 2) == ["A2 payment 58.00, A2 fee 2.00"]
  expect run(invoices, [receipt("R", 100, "A1 A2 A3")])
    == ["tie: A1 payment 100.00 | A2 payment 60.00, A3 payment 40.00"]
}

test "a small invoice isn't written off as a fee when the rest match without it" {
  invoices = [invoice("A1", 100), invoice("A2", 3)]
  expect run(invoices, [receipt("R", 100, each("A1 A2", ""))], fee: 5) == ["A1 payment 100.00"]
  expect run(invoices, [receipt("R", 99, each("A1 A2", ""))], fee: 5)
    == ["A1 payment 99.00, A1 fee 1.00"]
}

test "nor is it written off when the reference also names something that isn't the payer's" {
  invoices = [invoice("A1", 100), invoice("A2", 3), invoice("B1", 500, "Birch")]
  credits = [credit("C1", 50, "Birch")]
  reference = each("A1 A2 B1", "A1 A2 C1")
  expect run(invoices, [receipt("R", 100, reference)], credits, fee: 5) == ["A1 payment 100.00"]
  expect run(invoices, [receipt("R", 99, reference)], credits, fee: 5)
    == ["A1 payment 99.00, A1 fee 1.00"]
}

test "the amount completes a reference that names too little" {
  invoices = [invoice("A1", 100), invoice("A2", 60)]
  expect run(invoices, [receipt("R", 160, "A1")]) == ["A1 payment 100.00, A2 payment 60.00"]
  expect run(invoices, [receipt("R", 80, "A1")], [credit("C1", 20)])
    == ["A1 credit C1 20.00, A1 payment 80.00"]
}

test "a guess doesn't take what another receipt names" {
  invoices = [invoice("A1", 100), invoice("A2", 60)]
  installments = [receipt("R1", 80, "A1", on: 5), receipt("R2", 20, "A1", on: 9)]
  expect run(invoices, installments, [credit("C1", 20)]) == ["A1 payment 80.00", "A1 payment 20.00"]
  expect run(invoices, [receipt("R1", 160, "A1", on: 5), receipt("R2", 10, "A2", on: 9)])
    == ["A1 payment 100.00", "A2 payment 10.00"]
}

test "a decision resolves a tie, and frees the receipts that it held up" {
  invoices = [invoice("A1", 100), invoice("A2", 100)]
  receipts = [receipt("R1", 100), receipt("R2", 100)]
  expect run(invoices, receipts, decided: [Decision { receipt: "R1", invoices: ["A2"] }])
    == ["A2 payment 100.00", "A1 payment 100.00"]
}

test "a decision overrules any reference, and is followed in its own order" {
  invoices = [invoice("A1", 100, due: 1), invoice("A2", 100)]
  receipts = [receipt("R1", 130, "A1"), receipt("R2", 100, "A2", on: 1)]
  expect run(invoices, receipts, decided: [Decision { receipt: "R1", invoices: ["A2", "A1"] }])
    == ["A2 payment 100.00, A1 payment 30.00", "already_paid"]
}

fn decision_problem(decided: List<Decision>) -> decisions.Problem? {
  invoices = [invoice("A1", 100), invoice("B1", 100, "Birch")]
  _ = run(
    invoices,
    [receipt("R", 80)],
    [credit("C1", 20)],
    decided: decided,
  ) catch InvalidDecision(e) {
    return e.problem
  }

  none
}

test "a decision that can't be followed is refused" {
  good = Decision { receipt: "R", invoices: ["A1"], credits: ["C1"] }
  expect decision_problem([good]) is none
  expect decision_problem([good, good]) == :repeated_receipt
  expect decision_problem([Decision { ..good, receipt: "X" }]) == :unknown_receipt
  expect decision_problem([Decision { ..good, invoices: ["C1"] }]) == :unknown_invoice
  expect decision_problem([Decision { ..good, credits: ["A1"] }]) == :unknown_credit
  expect decision_problem([Decision { ..good, credits: ["C1", "C1"] }]) == :repeated_document
  expect decision_problem([Decision { ..good, invoices: ["A1", "A1"] }]) == :repeated_document
  expect decision_problem([Decision { ..good, invoices: ["B1"] }]) == :misplaced_credit
  expect decision_problem([Decision { ..good, invoices: ["A1", "B1"] }]) == :misplaced_credit
  expect decision_problem([Decision { ..good, invoices: [] }]) == :misplaced_credit
}

test "two decisions for one receipt are refused alike, whichever is listed first" {
  good = Decision { receipt: "R", invoices: ["A1"] }
  bad = Decision { receipt: "R", invoices: ["X"] }
  expect decision_problem([good, bad]) == :repeated_receipt
  expect decision_problem([bad, good]) == :repeated_receipt
}

test "a receipt that names just its invoice goes before an earlier one that lists several" {
  receipts = [receipt("R1", 100, "A1 A2", on: 29), receipt("R2", 100, "A1")]
  expect run([invoice("A1", 100), invoice("A2", 100, due: 50)], receipts)
    == ["A2 payment 100.00", "A1 payment 100.00"]
}

fn three_open() -> List<Invoice> {
  [invoice("INV-1", 412.30), invoice("INV-2", 596.45), invoice("INV-3", 1730)]
}

const two_less_fee = "INV-1 payment 412.30, INV-2 payment 587.70, INV-2 fee 8.75"

test "a round sum on account closes no invoices by chance" {
  books = Books { invoices: three_open(), receipts: [receipt("R1", 1000)] }
  settled = settle(books, Settings { fee_allowance: 20 })
  expect show(settled.outcome("R1")) == "confirm (chance): {two_less_fee}"
  expect settled.ledger.receipts.get("R1")?.remaining == 1000
  expect settled.ledger.invoices.all((_, account) => account.unpaid == account.invoice.amount)
}

test "a guessed credit note counts toward a combination, and so does the whole account" {
  expect run(three_open(), [receipt("R1", 1620)], [credit("C1", 100)], fee: 20)
    == ["confirm (chance): INV-3 credit C1 100.00, INV-3 payment 1620.00, INV-3 fee 10.00"]

  invoices = List.filled_by(50, at => invoice("A{at}", 100))
  expect run(invoices, [receipt("R1", 4990)], fee: 20)[0].starts_with("confirm (chance): ")
}

test "what a receipt would need once it's confirmed is kept from others" {
  first = receipt("R1", 1000)
  expect run(three_open(), [first, receipt("R2", 2738.76, on: 34)], fee: 20)
    == ["confirm (chance): {two_less_fee}", "contested: INV-1 by R1, INV-2 by R1"]
  expect run(three_open(), [first, receipt("R2", 1000, on: each(30, 34))], fee: 20)
    == ["confirm (chance): {two_less_fee}", "confirm (chance): {two_less_fee}"]
}

test "combinations less a fee that are equally well supported are still a tie" {
  invoices = [invoice("A1", 60), invoice("A2", 45), invoice("A3", 46)]
  expect run(invoices, [receipt("R", 103)], fee: 5) == [
    "tie: A1 payment 60.00, A2 payment 43.00, A2 fee 2.00 | A1 payment 60.00, A3 payment 43.00, A3 fee 3.00",
  ]
}

test "a combination less a fee is applied if a decision or the reference names all of it" {
  confirmed = Decision { receipt: "R1", invoices: ["INV-1", "INV-2"] }
  expect run(three_open(), [receipt("R1", 1000)], fee: 20, decided: [confirmed]) == [two_less_fee]
  expect run(three_open(), [receipt("R1", 1000, "INV-1 INV-2")], fee: 20) == [two_less_fee]
  expect run(three_open(), [receipt("R1", 1000, "INV-1")], fee: 20)
    == ["confirm (added_with_fee): {two_less_fee}"]
}

test "an exact combination, and one invoice less a fee, need no reference" {
  expect run(three_open(), [receipt("R1", 1008.75)], fee: 20)
    == ["INV-1 payment 412.30, INV-2 payment 596.45"]
  expect run(three_open(), [receipt("R1", 1720)], fee: 20)
    == ["INV-3 payment 1720.00, INV-3 fee 10.00"]
  expect run(three_open(), [receipt("R1", 1620, "C1")], [credit("C1", 100)], fee: 20)
    == ["INV-3 credit C1 100.00, INV-3 payment 1620.00, INV-3 fee 10.00"]
}

test "confirming an option applies it, even if another receipt paid part of its invoice" {
  invoices = [invoice("INV-1001", 1000), invoice("INV-1002", 600)]
  receipts = [for_1001("R1", 650), receipt("R2", 940, on: 34)]
  settled = settle(Books { invoices, receipts }, Settings { fee_allowance: 20 })
  :unconfirmed(shown) = settled.outcome("R2") else panic("it's a guess with a fee")

  both = "INV-1001 payment 350.00, INV-1002 payment 590.00, INV-1002 fee 10.00"
  expect show_entries(shown.entries) == both
  expect run(invoices, receipts, fee: 20, decided: [shown.decision()])
    == ["INV-1001 payment 650.00", both]
}

test "a decision's amounts limit what it takes, and don't make more open than there is" {
  invoices = [invoice("A1", 100), invoice("A2", 100)]
  receipts = [receipt("R1", 70), receipt("R2", 80, on: 34)]
  caps = [Cap { kind: :invoice, id: "A1", amount: 70 }]
  decided = ["R1", "R2"].map(id => Decision { receipt: id, invoices: ["A1", "A2"], caps })
  expect run(invoices, receipts, decided: decided)
    == ["A1 payment 70.00", "A1 payment 30.00, A2 payment 50.00"]
}

test "an invoice's amount in a decision covers its fee too" {
  caps = [Cap { kind: :invoice, id: "INV-1001", amount: 300 }]
  expect run(only_1001, [receipt("R1", 290)], fee: 20, decided: [
    Decision { ..to_1001("R1"), caps },
  ]) == ["INV-1001 payment 290.00, INV-1001 fee 10.00"]
}

test "a decision's amount has to be for something that it lists, once, and within its own" {
  good = Decision { receipt: "R", invoices: ["A1"], credits: ["C1"] }
  whole = Cap { kind: :invoice, id: "A1", amount: 100 }
  note = Cap { kind: :credit, id: "C1", amount: 20 }
  expect decision_problem([Decision { ..good, caps: [whole, note] }]) is none
  expect decision_problem([Decision { ..good, caps: [whole, whole] }]) == :repeated_document

  stray = each(Cap { ..whole, id: "B1" }, Cap { ..note, kind: :invoice })
  expect decision_problem([Decision { ..good, caps: [stray] }]) == :stray_amount

  large = each(Cap { ..whole, amount: 100.01 }, Cap { ..note, amount: 20.01 })
  expect decision_problem([Decision { ..good, caps: [large] }]) == :amount_too_large
}

const three_notes: List<CreditNote> = [
  credit("CN-1", 120),
  credit("CN-2", 175),
  credit("CN-3", 190),
]

const all_three =
  "INV-1001 credit CN-1 120.00, INV-1001 credit CN-2 175.00, INV-1001 credit CN-3 190.00"

const one_note_and_fee = "INV-1001 credit CN-1 120.00, INV-1001 payment 865.00, INV-1001 fee 15.00"

test "a half payment doesn't close its invoice with guessed credit notes and a fee" {
  receipts = [receipt("R1", 500, "INV-1001 first half")]
  expect run(only_1001, receipts, three_notes, fee: 20)
    == ["confirm (added_with_fee): {all_three}, INV-1001 payment 500.00, INV-1001 fee 15.00"]
  expect run(only_1001, receipts, three_notes, fee: 20, decided: [to_1001("R1")])
    == ["INV-1001 payment 500.00"]
}

test "a credit note that is added to a reference waits only if there's a fee too" {
  expect run(only_1001, [for_1001("R1", 865)], three_notes, fee: 20)
    == ["confirm (added_with_fee): {one_note_and_fee}"]
  expect run(only_1001, [receipt("R1", 865, "INV-1001 CN-1")], three_notes, fee: 20)
    == [one_note_and_fee]
  expect run(only_1001, [for_1001("R1", 515)], three_notes, fee: 20)
    == ["{all_three}, INV-1001 payment 515.00"]
}

test "an invoice that is added to a reference waits if there's a fee" {
  invoices = [invoice("INV-1001", 10), invoice("INV-1002", 500)]
  expect run(invoices, [for_1001("R1", 500)], fee: 20) == [
    "confirm (added_with_fee): INV-1001 payment 10.00, INV-1002 payment 490.00, INV-1002 fee 10.00",
  ]
}

test "so does one of the payer's invoices, if the reference names only another customer's" {
  invoices = [invoice("INV-1001", 900, "Birch"), invoice("INV-1002", 510)]
  expect run(invoices, [for_1001("R1", 500)], fee: 20)
    == ["confirm (added_with_fee): INV-1002 payment 500.00, INV-1002 fee 10.00"]
}

test "a fee that is larger than its receipt waits" {
  waits = "confirm (outsize_fee): "
  (amount, status) = each((Amount(0.01), waits), (Amount(9.99), waits), (Amount(10), ""))
  expect run([invoice("INV-1001", 20)], [receipt("R1", amount, each("", "INV-1001"))], fee: 20)
    == ["{status}INV-1001 payment {amount}, INV-1001 fee {20 - amount}"]
}

test "a cent that checks the account leaves the invoice to the real payment, or to exact credit" {
  invoices = [invoice("INV-1001", 20)]
  expect run(invoices, [receipt("R1", 0.01), receipt("R2", 20, on: 34)], fee: 20)
    == ["no_fit", "INV-1001 payment 20.00"]
  expect run(invoices, [for_1001("R1", 0.01)], [credit("CN-1", 19.99)], fee: 20)
    == ["INV-1001 credit CN-1 19.99, INV-1001 payment 0.01"]
}
