import ./samples { credit, invoice, receipt }

fn named(reference: Str, payer: Str = "Acme") -> Text {
  catalog = Catalog.new(Books {
    invoices: [
      invoice("INV-10", 1),
      invoice("INV-100", 1),
      invoice("INV-100-2", 1),
      invoice("INV-1042", 1),
      invoice("INV10", 1, "Birch"),
      invoice("#77", 1),
    ],
    credits: [credit("CN-1042", 1), credit("77", 1)],
  })

  clues = catalog.clues(receipt("R", 1, reference, payer))
  clues.named.map(index => catalog.documents[index].id).join(" ")
}

test "an id is found however it's spaced, and counts once" {
  expect named(each("INV-100", "inv100", "Paying Inv. 100, thanks", "INV-100 INV-100")) == "INV-100"
  expect named("INV100/INV10 less cn 1042") == "CN-1042 INV-10 INV-100"
}

test "an id isn't found inside a longer one" {
  expect named(each("INV-1000", "XINV-100", "INV-1", "")) == ""
  expect named("INV-100-2") == "INV-100-2"
  expect named("CN-1042") == "CN-1042"
}

test "a long number alone names the payer's own invoice" {
  expect named("invoice 1042") == "INV-1042"
  expect named("invoice 1042", payer: "Birch") == ""
  expect named("100 widgets") == ""
}

test "of ids that read alike, the payer's own invoice is meant" {
  expect named("inv 10", payer: "Birch") == "INV10"
  expect named("inv 10", payer: "Stranger") == "INV-10 INV10"
  expect named("77") == "#77"
}
