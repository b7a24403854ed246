import ./samples { day, receipt, show_entries }

fn document(kind: DocumentKind, id: Str, due: Int = 30) -> Document {
  Document { kind, id, customer: "Acme", issued: day(0), due: day(due) }
}

// Lists the ways to divide an amount among documents that each have 100 left.
fn divisions(amount: Amount, documents: [Document], fee: Balance = 0) -> List<Text> {
  items = documents.map(one => OpenItem { document: Frozen.of(one), balance: 100 })
  paid = receipt("R", amount)
  oldest_first_orders(paid, items).map(order => show_entries(entries(paid, order, fee)))
}

test "credit, money and fee together cover the invoices" {
  documents = [document(:credit, "C", 0), document(:invoice, "A", 1), document(:invoice, "B", 2)]
  expect divisions(97, documents, fee: 3) == ["A credit C 100.00, B payment 97.00, B fee 3.00"]
}

test "a part payment goes to the oldest invoice first, and an overpayment stops at the total" {
  documents = [document(:invoice, "A", 1), document(:invoice, "B", 2)]
  expect divisions(130, documents) == ["A payment 100.00, B payment 30.00"]
  expect divisions(250, documents) == ["A payment 100.00, B payment 100.00"]
}

test "a credit note is used only for what the money leaves" {
  documents = [document(:credit, "C", 0), document(:invoice, "A")]
  expect divisions(70, documents) == ["A credit C 30.00, A payment 70.00"]
  expect divisions(120, documents) == ["A payment 100.00"]
}

test "invoices due on the same day tie only if the money runs out among them" {
  documents = [document(:invoice, "A", 1), document(:invoice, "B", 2), document(:invoice, "C", 2)]
  expect divisions(100, documents) == ["A payment 100.00"]
  expect divisions(130, documents)
    == ["A payment 100.00, B payment 30.00", "A payment 100.00, C payment 30.00"]
}

test "credit notes of the same day tie if only part of them is needed" {
  documents = [document(:credit, "C", 0), document(:credit, "D", 0), document(:invoice, "A")]
  expect divisions(70, documents)
    == ["A credit C 30.00, A payment 70.00", "A credit D 30.00, A payment 70.00"]
}
