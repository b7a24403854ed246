// Tries the rules on the list of payers, by settling the same books with different lists.
import random
import ../matcher { report_text, settle }
import ./generated { listed_books, posted_books, random_books, random_settings, seeds }
import ./records { Books }
import ./samples { listed }

fn report(books: Books, seed: Int) -> Text { report_text(settle(books, random_settings(seed))) }

// A payer of the generated books, an unrelated name of the same width, and who that payer could be.
const other_names: List<(Text, Text, List<Text>)> = [
  ("ACME LTD", "MR SMITH", ["Acme Ltd"]),
  ("ACME", "JUDD", ["Acme Inc", "Acme Ltd"]),
  ("Birch", "Patel", ["Birch"]),
]

test "a listed payer's receipts end just as the customer's own do" (first: u32) {
  for seed in seeds(first) {
    settings = random_settings(seed)
    for own in [random_books(seed), posted_books(seed), generated.namesake_books(seed)] {
      var renamed = copy own
      for (name, other, customers) in other_names {
        renamed.payers += customers.map(customer => listed(other, customer))
        for edit paid in renamed.receipts {
          if paid.payer == name { paid.payer = other }
        }
      }

      (found, expected) = (settle(renamed, settings), settle(own, settings))
      expect found.ledger.entries == expected.ledger.entries

      var text = report_text(found)
      expect not text.contains("the payer is the customer")
      text = text.replace("is listed for the customer", "is the customer")
      for (name, other, _) in other_names { text = text.replace(other, name) }
      expect text == report_text(expected)
    }
  }
}

test "a row that fits no payer, or whose customer has no documents, changes nothing" (first: u32) {
  for seed in seeds(first) {
    for books in [random_books(seed), listed_books(seed)] {
      idle = ["ACM", "ACME TOOLS LTD", "Strange", "Ltd", "and"].map(name => listed(name, "Birch"))
        + books.receipts.map(paid => listed(paid.payer, "ACME LTD"))
      expect report(Books { ..books, payers: books.payers + idle }, seed) == report(books, seed)
    }
  }
}

test "neither the order of the rows nor repeating them makes a difference" (first: u32) {
  for seed in seeds(first) {
    var books = listed_books(seed), rng = random.stream(seed, 9)
    expected = report(books, seed)
    books.payers += rng.sample(books.payers, 1)
    rng.shuffle(edit books.payers)
    expect report(books, seed) == expected
  }
}
