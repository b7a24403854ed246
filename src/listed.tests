// Tries the rules on the list of payers, by settling the same books with different lists.
import random
import ../matcher { report_text, settle }
import ./examples { run }
import ./generated { listed_books, posted_books, random_books, random_settings, seeds }
import ./records { Books }
import ./samples { invoice, listed, receipt }

fn report(books: Books, seed: Int) -> Text { report_text(settle(books, random_settings(seed))) }

// A payer of the generated books, an unrelated name of the same width, and who that payer could be.
const other_names: List<(Text, Text, List<Text>)> = [
  ("ACME LTD", "MR SMITH", ["Acme Ltd"]),
  ("ACME", "JUDD", ["Acme Inc", "Acme Ltd"]),
  ("Birch", "Patel", ["Birch"]),
]

test "a listed payer's receipts end just as the customer's own do" (first: u32) {
  for seed in seeds(first) {
    settings = random_settings(seed)
    for own in [random_books(seed), posted_books(seed), generated.namesake_books(seed)] {
      var renamed = copy own
      for (name, other, customers) in other_names {
        renamed.payers += customers.map(customer => listed(other, customer))
        for edit paid in renamed.receipts {
          if paid.payer == name { paid.payer = other }
        }
      }

      (found, expected) = (settle(renamed, settings), settle(own, settings))
      expect found.ledger.entries == expected.ledger.entries

      var text = report_text(found)
      expect not text.contains("the payer is the customer")
      text = text.replace("is listed for the customer", "is the customer")
      for (name, other, _) in other_names { text = text.replace(other, name) }
      expect text == report_text(expected)
    }
  }
}

test "a row that fits no payer, or whose customer has no documents, changes nothing" (first: u32) {
  for seed in seeds(first) {
    for books in [random_books(seed), listed_books(seed)] {
      idle = ["ACM", "ACME TOOLS LTD", "Strange", "Ltd", "and"].map(name => listed(name, "Birch"))
        + books.receipts.map(paid => listed(paid.payer, "ACME LTD"))
      expect report(Books { ..books, payers: books.payers + idle }, seed) == report(books, seed)
    }
  }
}

test "neither the order of the rows nor repeating them makes a difference" (first: u32) {
  for seed in seeds(first) {
    var books = listed_books(seed), rng = random.stream(seed, 9)
    expected = report(books, seed)
    books.payers += rng.sample(books.payers, 1)
    rng.shuffle(edit books.payers)
    expect report(books, seed) == expected
  }
}

test "a payer who is listed for two customers pays the one that matches, or else ties" {
  rows = [listed("SMITH"), listed("SMITH", "Birch")]
  invoices = [invoice("A1", 100), invoice("B1", 100, "Birch"), invoice("B2", 70, "Birch")]
  receipts = [receipt("R1", 100, payer: "Smith"), receipt("R2", 70, payer: "Smith")]
  expect run(invoices, receipts, payers: each(copy rows[..], rows.reversed()))
    == ["tie: A1 payment 100.00 | B1 payment 100.00", "B2 payment 70.00"]
}

fn payer_in_reason(books: Books) -> Text {
  :applied(allocation) = settle(books).outcome("R") else panic("the receipt is applied")
  allocation.evidence.reason().cut(',').0
}

test "a row that only repeats a customer's own name isn't given as the reason" {
  books = Books {
    invoices: [invoice("A1", 100, "Acme Ltd")],
    receipts: [receipt("R", 100, payer: each("ACME", "ACME LTD"))],
    payers: [listed(each("ACME", "ACME LTD"), "Acme Ltd")],
  }

  expect payer_in_reason(books) == "the payer is the customer"
}

test "if one customer is listed for another, the reason goes by whose invoice is paid" {
  var books = Books {
    invoices: [invoice("A1", 100, due: 20), invoice("B1", 70, "Birch")],
    payers: [listed("Birch")],
  }

  for paid in [receipt("R", 100, "", "Birch"), receipt("R", 40, "A1 B1", "Birch")] {
    books.receipts = [paid]
    expect payer_in_reason(books) == "the payer is listed for the customer"
  }

  for paid in [receipt("R", 70, "", "Birch"), receipt("R", 140, "A1 B1", "Birch")] {
    books.receipts = [paid]
    expect payer_in_reason(books) == "the payer is the customer"
  }
}
