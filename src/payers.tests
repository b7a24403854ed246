import random
import ./examples { run }
import ./generated { pick, seeds }
import ./samples { invoice, listed, receipt }

test "case, accents, punctuation and the spelling of a legal form don't matter" {
  directory = Directory.new(["Müller & Sons Ltd.", "Delta B.V."])
  payer = each("MULLER AND SONS LIMITED", "muller&sons", " Müller & Sons, Ltd")
  expect directory.customers_for(payer) == ["Müller & Sons Ltd."]
  expect directory.customers_for("DELTA BV") == ["Delta B.V."]
}

test "a legal form tells namesakes apart" {
  directory = Directory.new(["Acme Ltd", "Acme Inc", "Birch", "Birch Ltd"])
  expect directory.customers_for("ACME INCORPORATED") == ["Acme Inc"]
  expect directory.customers_for("ACME") == ["Acme Ltd", "Acme Inc"]
  expect directory.customers_for("ACME GMBH").is_empty()
  expect directory.customers_for("BIRCH LTD") == ["Birch Ltd"]
  expect directory.customers_for("BIRCH LLC") == ["Birch"]
}

test "part of a name, or no name, is nobody" {
  directory = Directory.new(["Acme Tools", "???"])
  expect directory.customers_for(each("Acme", "Acme Tools North", "Ltd", "", "-")).is_empty()
}

test "each long legal form is its short one, and not another" {
  directory = Directory.new(["Acme Corp", "Acme Co"])
  expect directory.customers_for("ACME CORPORATION") == ["Acme Corp"]
  expect directory.customers_for("ACME COMPANY") == ["Acme Co"]
}

// Names as the books have them, and in a bank's capitals.
const stems: List<(Text, Text)> = [
  ("Acme", "ACME"),
  ("Birch and Sons", "BIRCH AND SONS"),
  ("O'Neill 24", "ONEILL 24"),
  ("Café Đà Nẵng", "CAFE DA NANG"),
  ("Søren Łuk", "SOREN LUK"),
  ("Işık Œuvre", "ISIK OEUVRE"),
]

const endings: List<List<Text>> = [[], ["Ltd"], ["S.A."], ["GmbH"], ["Co.", "Ltd"], ["Pty", "Ltd"]]

test "a customer is recognized however a bank writes the name, and nobody else is" (first: u32) {
  for seed in seeds(first) {
    var rng = random.new(seed)
    (stem, capitals) = pick(edit rng, stems)
    forms = pick(edit rng, endings)
    customer = "{stem} {forms.join(" ")}"
    directory = Directory.new([customer, "{stem} North {forms.join(" ")}"])

    letters = "{capitals}{forms.join("")}".char_list().filter(char => not (char is ' ' | '.'))
    gaps: List<Text> = ["", "", "", " ", ".", "-"]
    respaced = letters.map(char => "{char}{pick(edit rng, gaps)}").join("")
    shortened = "{capitals} {forms.first_items(rng.below(3)).join(" ")}"
    for payer in [respaced, shortened] {
      expect (payer, directory.customers_for(payer)) == (payer, [customer])
    }

    if not forms.is_empty() { expect directory.customers_for("{capitals} INC").is_empty() }
  }
}

test "only the last legal forms may be left off, and a name's own ending isn't one" {
  directory = Directory.new(["Acme Pty Ltd", "Tesco"])
  expect directory.customers_for(each("ACME LTD", "TES")).is_empty()
}

test "a listed payer is compared as a customer's name is, and their own name still works" {
  directory = Directory.new(["Acme"], [listed("Müller & Sons Ltd"), listed("MR J SMITH")])
  payer = each("MULLER AND SONS LIMITED", "muller&sons", "MULLERSONSLTD", "Mr. J. Smith", "ACME")
  expect directory.customers_for(payer) == ["Acme"]
  expect directory.customers_for(each("MULLER AND SONS INC", "J SMITH", "MR J SMITHSON", "")) == []
}

test "a listed payer may be in any script, or be only digits" {
  payer = each("山田", "किरण", "Андрій", "40-12-76", "٤٢")
  expect Directory.new(["Acme"], [listed(payer)]).customers_for(payer) == ["Acme"]
}

test "a customer is found once, however many of their names fit" {
  rows = ["ACME LTD", "ACME LTD", "Acme Limited", "ACME INC"].map(name => listed(name, "Acme Ltd"))
  directory = Directory.new(["Acme Ltd"], rows)
  expect directory.customers_for(each("ACME LTD", "ACME", "ACMELTD")) == ["Acme Ltd"]
}

test "a payer could be each customer that they're listed for, and the one with that name" {
  rows = [listed("BIRCH"), listed("SMITH"), listed("Smith", "Birch")]
  directory = Directory.new(["Acme", "Birch"], rows)
  expect directory.customers_for(each("SMITH", "BIRCH")).sorted() == ["Acme", "Birch"]
}

test "the same legal form goes first, whether it's in a row or in a customer's own name" {
  directory = Directory.new(["Acme Ltd", "Acme Inc"], [listed("ACME", "Acme Ltd")])
  expect directory.customers_for("ACME") == ["Acme Ltd"]
  expect directory.customers_for("ACME INC") == ["Acme Inc"]
}

test "a row for an unknown customer finds nobody, and hides nobody" {
  directory = Directory.new(["Acme Ltd"], [listed("SMITH", "ACME LTD"), listed("ACME", "Birch")])
  expect directory.customers_for("SMITH") == []
  expect directory.customers_for("ACME") == ["Acme Ltd"]
}

test "one row doesn't lead on to another" {
  directory = Directory.new(["Acme", "Birch"], [listed("SMITH", "Birch"), listed("Birch")])
  expect directory.customers_for("SMITH") == ["Birch"]
}

test "a payer who leaves off Ltd isn't taken for another customer" {
  invoices = [invoice("A1", 500, "Smith & Co Ltd"), invoice("B1", 900, "Smith")]
  expect run(invoices, [receipt("R", 500, payer: "SMITH & CO")]) == ["A1 payment 500.00"]
}

test "a payer is recognized as a bank spaces and spells the name" {
  (customer, payer) = each(
    ("Acme Co., Ltd.", "ACME CO.LTD"),
    ("Acme S.A.", "ACME S A"),
    ("Acme Ltd", "ACMELTD"),
    ("Łódź Steel", "LODZ STEEL"),
    ("Ørsted", "ORSTED"),
  )
  expect run([invoice("A1", 500, customer)], [receipt("R", 500, payer: payer)])
    == ["A1 payment 500.00"]
}

test "MUELLER isn't Müller" {
  expect run([invoice("A1", 500, "Müller")], [receipt("R", 500, payer: "MUELLER")])
    == ["unknown_payer"]
}
