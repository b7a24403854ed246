test "case, accents, punctuation and the spelling of a legal form don't matter" {
  directory = Directory.new(["Müller & Sons Ltd.", "Delta B.V."])
  payer = each("MULLER AND SONS LIMITED", "muller&sons", " Müller & Sons, Ltd")
  expect directory.customers_for(payer) == ["Müller & Sons Ltd."]
  expect directory.customers_for("DELTA BV") == ["Delta B.V."]
}

test "a legal form tells namesakes apart" {
  directory = Directory.new(["Acme Ltd", "Acme Inc", "Birch", "Birch Ltd"])
  expect directory.customers_for("ACME INCORPORATED") == ["Acme Inc"]
  expect directory.customers_for("ACME") == ["Acme Ltd", "Acme Inc"]
  expect directory.customers_for("ACME GMBH").is_empty()
  expect directory.customers_for("BIRCH LTD") == ["Birch Ltd"]
  expect directory.customers_for("BIRCH LLC") == ["Birch"]
}

test "part of a name, or no name, is nobody" {
  directory = Directory.new(["Acme Tools", "???"])
  expect directory.customers_for(each("Acme", "Acme Tools North", "Ltd", "", "-")).is_empty()
}

test "each long legal form is its short one, and not another" {
  directory = Directory.new(["Acme Corp", "Acme Co"])
  expect directory.customers_for("ACME CORPORATION") == ["Acme Corp"]
  expect directory.customers_for("ACME COMPANY") == ["Acme Co"]
}
