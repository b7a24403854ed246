// Examples of the decisions that are followed, and of those that are refused.
import ../matcher { settle }
import ./examples { for_1001, only_1001, run, to_1001 }
import ./records { Books, Cap, Settings }
import ./samples { credit, invoice, receipt, show_entries }

test "a decision resolves a tie, and frees the receipts that it held up" {
  invoices = [invoice("A1", 100), invoice("A2", 100)]
  receipts = [receipt("R1", 100), receipt("R2", 100)]
  expect run(invoices, receipts, decided: [Decision { receipt: "R1", invoices: ["A2"] }])
    == ["A2 payment 100.00", "A1 payment 100.00"]
}

test "a decision overrules any reference, and is followed in its own order" {
  invoices = [invoice("A1", 100, due: 1), invoice("A2", 100)]
  receipts = [receipt("R1", 130, "A1"), receipt("R2", 100, "A2", on: 1)]
  expect run(invoices, receipts, decided: [Decision { receipt: "R1", invoices: ["A2", "A1"] }])
    == ["A2 payment 100.00, A1 payment 30.00", "already_paid"]
}

test "confirming an option applies it, even if another receipt paid part of its invoice" {
  invoices = [invoice("INV-1001", 1000), invoice("INV-1002", 600)]
  receipts = [for_1001("R1", 650), receipt("R2", 940, on: 34)]
  settled = settle(Books { invoices, receipts }, Settings { fee_allowance: 20 })
  :unconfirmed(shown) = settled.outcome("R2") else panic("it's a guess with a fee")

  both = "INV-1001 payment 350.00, INV-1002 payment 590.00, INV-1002 fee 10.00"
  expect show_entries(shown.entries) == both
  expect run(invoices, receipts, fee: 20, decided: [shown.decision()])
    == ["INV-1001 payment 650.00", both]
}

test "a decision's amounts limit what it takes, and don't make more open than there is" {
  invoices = [invoice("A1", 100), invoice("A2", 100)]
  receipts = [receipt("R1", 70), receipt("R2", 80, on: 34)]
  caps = [Cap { kind: :invoice, id: "A1", amount: 70 }]
  decided = ["R1", "R2"].map(id => Decision { receipt: id, invoices: ["A1", "A2"], caps })
  expect run(invoices, receipts, decided: decided)
    == ["A1 payment 70.00", "A1 payment 30.00, A2 payment 50.00"]
}

test "an invoice's amount in a decision covers its fee too" {
  caps = [Cap { kind: :invoice, id: "INV-1001", amount: 300 }]
  expect run(only_1001, [receipt("R1", 290)], fee: 20, decided: [
    Decision { ..to_1001("R1"), caps },
  ]) == ["INV-1001 payment 290.00, INV-1001 fee 10.00"]
}

fn decision_problem(decided: List<Decision>) -> Problem? {
  invoices = [invoice("A1", 100), invoice("B1", 100, "Birch")]
  _ = run(
    invoices,
    [receipt("R", 80)],
    [credit("C1", 20)],
    decided: decided,
  ) catch InvalidDecision(e) {
    return e.problem
  }

  none
}

test "a decision that can't be followed is refused" {
  good = Decision { receipt: "R", invoices: ["A1"], credits: ["C1"] }
  expect decision_problem([good]) is none
  expect decision_problem([good, good]) == :repeated_receipt
  expect decision_problem([Decision { ..good, receipt: "X" }]) == :unknown_receipt
  expect decision_problem([Decision { ..good, invoices: ["C1"] }]) == :unknown_invoice
  expect decision_problem([Decision { ..good, credits: ["A1"] }]) == :unknown_credit
  expect decision_problem([Decision { ..good, credits: ["C1", "C1"] }]) == :repeated_document
  expect decision_problem([Decision { ..good, invoices: ["A1", "A1"] }]) == :repeated_document
  expect decision_problem([Decision { ..good, invoices: ["B1"] }]) == :misplaced_credit
  expect decision_problem([Decision { ..good, invoices: ["A1", "B1"] }]) == :misplaced_credit
  expect decision_problem([Decision { ..good, invoices: [] }]) == :misplaced_credit
}

test "two decisions for one receipt are refused alike, whichever is listed first" {
  good = Decision { receipt: "R", invoices: ["A1"] }
  bad = Decision { receipt: "R", invoices: ["X"] }
  expect decision_problem([good, bad]) == :repeated_receipt
  expect decision_problem([bad, good]) == :repeated_receipt
}

test "a decision's amount has to be for something that it lists, once, and within its own" {
  good = Decision { receipt: "R", invoices: ["A1"], credits: ["C1"] }
  whole = Cap { kind: :invoice, id: "A1", amount: 100 }
  note = Cap { kind: :credit, id: "C1", amount: 20 }
  expect decision_problem([Decision { ..good, caps: [whole, note] }]) is none
  expect decision_problem([Decision { ..good, caps: [whole, whole] }]) == :repeated_document

  stray = each(Cap { ..whole, id: "B1" }, Cap { ..note, kind: :invoice })
  expect decision_problem([Decision { ..good, caps: [stray] }]) == :stray_amount

  large = each(Cap { ..whole, amount: 100.01 }, Cap { ..note, amount: 20.01 })
  expect decision_problem([Decision { ..good, caps: [large] }]) == :amount_too_large
}
